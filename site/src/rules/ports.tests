test "a passage takes as long as the best way along the lanes" {
  for from in Port.all {
    for to in Port.all {
      if from == to { continue }
      var ways = List<Int>()
      for (one, other) in lanes {
        if one == from {
          ways.push(months_between(one, other) + months_between(other, to))
        }

        if other == from {
          ways.push(months_between(other, one) + months_between(one, to))
        }
      }

      expect ways.min() == months_between(from, to)
      expect months_between(from, to) == months_between(to, from)
    }
  }
}

fn sailing_months(from: Port, to: Port) -> List<Int> {
  List.filled_by(12, month => month).filter(month => can_sail(from, to, month))
}

test "ships go north on the kusi and home on the kaskazi, while enough of it is left" {
  expect sailing_months(:kilwa, :mogadishu) == [0, 1, 2, 3, 4, 5]
  expect sailing_months(:kilwa, :cambay) == [0, 1, 2, 3]
  expect sailing_months(:cambay, :kilwa) == [6, 7, 8, 9]
  expect sailing_months(:calicut, :malacca) == [0, 1, 2, 3, 4]
  expect sailing_months(:malacca, :kilwa) == [6, 7]
}

test "the coast from Aden to Calicut is open all year" {
  expect sailing_months(:aden, :calicut).size == 12 and sailing_months(:cambay, :hormuz).size == 12
  expect sailing_months(:aden, :aden).is_empty()
}
