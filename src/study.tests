fn outcome_of(sizes: [Femtoseconds]) -> Outcome {
  Outcome(Plan { angle: 2, boards: sizes.size, first_seed: 10 }, 2, sizes)
}

test "the worst board has the lowest seed in a tie" {
  outcome = outcome_of([3, 9, 1, 9])
  expect outcome.worst == 9 and outcome.worst_board == Sample { angle: 2, seed: 11 }
}

test "the median is the middle size, or the larger of the middle two" {
  expect outcome_of([7]).median == 7
  expect outcome_of([7, 2]).median == 7
  expect outcome_of([9, 1, 4]).median == 4
  expect outcome_of([5, 9, 1, 4]).median == 5
}
