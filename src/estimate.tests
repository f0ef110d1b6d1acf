expect Tally {}.percent() == "50.0%"
expect Tally { equivalent: 1 }.percent() == "66.7%"
expect Tally { equivalent: 1, killable: 7 }.percent() == "20.0%"
expect Tally { killable: 14 }.percent() == "6.3%"
expect Tally { equivalent: 1 << 56 }.percent() == "100.0%"
expect Tally { killable: 1 << 56 }.percent() == "0.0%"

// From 1/2, either verdict moves the rate by 1/6.
expect Tally {}.expected_change() == Fraction { numerator: 2, denominator: 12 }

test "a disputed operator can come before one with fewer verdicts that all agree" {
  disputed = Tally { equivalent: 3, killable: 3 }
  expect disputed.moves_more_than(Tally { killable: 4 })
}

test "opposite tallies tie" (equivalent: u16, killable: u16) {
  tally = Tally { equivalent, killable }
  expect not tally.moves_more_than(Tally { equivalent: killable, killable: equivalent })
}

test "one verdict in ten million still decides the order" {
  fewer = Tally { equivalent: 5_000_000, killable: 5_000_000 }
  expect fewer.moves_more_than(Tally { ..fewer, killable: 5_000_001 })
}
