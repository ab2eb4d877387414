const simple = Majority { comparison: :more_than, numerator: 1, denominator: 2, base: :votes_cast }

const two_thirds_cast = Majority {
  comparison: :at_least,
  numerator: 2,
  denominator: 3,
  base: :votes_cast,
}

fn votes(yes: Size, no: Size, abstained: Size = 0, silent: Size = 0) -> Tally {
  Tally { yes, no, abstained, silent }
}

test "a share is met exactly" {
  expect simple.is_reached(votes(3, 2)) and not simple.is_reached(votes(2, 2))
  expect two_thirds_cast.is_reached(votes(66, 33)) and not two_thirds_cast.is_reached(votes(66, 34))
}

test "abstentions and silences weigh only on a share of those present" {
  tally = each(votes(2, 1, abstained: 1), votes(2, 1, silent: 1))
  expect simple.is_reached(tally)
  expect not Majority { ..simple, base: :members_present }.is_reached(tally)
}

test "nothing is adopted without a yes" {
  expect not two_thirds_cast.is_reached(votes(0, 0, abstained: 5))
}

test "a majority is over half, and within reach" {
  expect simple.is_valid()
    and two_thirds_cast.is_valid()
    and Majority { ..two_thirds_cast, numerator: 3 }.is_valid()
  expect not Majority { ..simple, comparison: :at_least }.is_valid()
  expect not Majority { ..simple, denominator: each(Int.min_value(), 0, 1, 3) }.is_valid()
}
