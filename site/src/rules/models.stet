// Letters from your father's copybook, to start from. They're sound, but far from the best.
import ./clauses { Clause }

pub table Model     | label: Str {
  cambay_cloth      | "Gold to Cambay, cloth home"
  calicut_porcelain | "Gold to Calicut, porcelain home"
  coasting          | "Along the coast: Aden, Hormuz, Cambay"
  malacca           | "The long run to Malacca"
  blank             | "A blank sheet"
}

const buy_gold = Clause { port: :kilwa, order: :buy(:gold, 66) }

pub fn Model.letter(self) -> List<Clause> {
  match self {
    :cambay_cloth => [
      buy_gold,
      Clause { port: :kilwa, order: :sail(:cambay) },
      Clause { port: :cambay, order: :sell(:gold, 66) },
      Clause { port: :cambay, order: :buy(:cloth, 26) },
    ]
    :calicut_porcelain => [
      buy_gold,
      Clause { port: :kilwa, order: :sail(:calicut) },
      Clause { port: :calicut, order: :sell(:gold, 72) },
      Clause { port: :calicut, order: :buy(:porcelain, 76) },
    ]
    :coasting => [
      buy_gold,
      Clause { port: none, order: :sell(:gold, 78) },
      Clause { port: :cambay, order: :buy(:cloth, 26) },
      Clause { port: :kilwa, order: :sail(:aden) },
      Clause { port: :aden, order: :sail(:hormuz) },
      Clause { port: :hormuz, order: :sail(:cambay) },
    ]
    :malacca => [
      buy_gold,
      Clause { port: none, order: :sell(:gold, 70) },
      Clause { port: :malacca, order: :buy(:porcelain, 64) },
      Clause { port: :kilwa, order: :sail(:calicut) },
      Clause { port: :calicut, order: :sail(:malacca) },
    ]
    :blank => []
  }
}
