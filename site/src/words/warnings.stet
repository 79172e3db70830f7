// What a clerk would point out on reading a rehearsal.
import ../rules/calendar
import ../rules/voyage { Voyage }
import ./journal
import ./phrases

pub fn warnings(voyage: Voyage) -> List<Text> {
  name = voyage.commission.captain.label
  var found = List<Text>()
  if voyage.unpaid_wages() > 0 {
    found.push("The crew would go {phrases.dinars(voyage.unpaid_wages())} short of its wages.")
  }

  if voyage.passages.is_empty() {
    found.push("No clause takes {name} out of Kilwa.")
    return found
  }

  if voyage.situation.months_away > calendar.months_in_year {
    found.push("{name} would miss the wind home, and next April’s sailing.")
  }

  for passage in voyage.passages {
    if passage.ransom > 0 or passage.plundered.total() > 0 {
      found.push("There were pirates off {passage.to.label}, when last you heard.")
      break
    }
  }

  if voyage.settlement().stake_repaid < voyage.commission.stake {
    found.push("This would lose money.")
  }

  unsold = voyage.journal.last_where(
    entry => entry.choice.step == :sail(:kilwa)
  )?.situation.cargo.gold else 0
  if unsold > 0 {
    found.push("{journal.lots(unsold, :gold)} would come back to Kilwa unsold.")
  }

  idle = voyage.journal.map(entry => entry.situation.purse).min() else 0
  if idle > voyage.commission.stake / 4 {
    found.push("{phrases.dinars(idle)} of the stake would never be spent.")
  }

  found
}
