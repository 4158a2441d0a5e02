test "a die's faces are counted and numbered" {
  die = Die { faces: [:no, :yes, :truth, :no, :truth, :no] }
  expect die.odds() == Odds { yes: 1, no: 3, truth: 2 }
  expect die.numbers(:yes) == [2] and die.numbers(:no) == [1, 4, 6]
  expect die.numbers(:truth) == [3, 5]
}
