fn stretch(from: Peg, to: Peg) -> Stretch { Stretch { from, to } }

test "a card skips that many pegs, clockwise" {
  expect landing(9, 0, 1) == 2
  expect landing(9, 7, 3) == 2
  expect landing(13, 12, 10) == 10
}

test "stretches cross only when their pegs alternate" {
  expect stretch(0, 4).crosses(stretch(2, 6))
  expect stretch(7, 2).crosses(stretch(4, 0))
  expect not stretch(0, 2).crosses(stretch(4, 6))
  expect not stretch(0, 6).crosses(stretch(2, 4))
  expect not stretch(0, 4).crosses(stretch(4, 7))
  expect not stretch(0, 4).crosses(stretch(4, 0))
}

expect stretch(1, 5).joins_same_pegs(stretch(5, 1))
expect not stretch(1, 5).joins_same_pegs(stretch(1, 6))
expect stretch(12, 2).name() == "MC"
