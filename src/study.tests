import ./plan { Budget }

fn outcome_of(sizes: [Femtoseconds], budget: Budget? = none) -> Outcome {
  plan = Plan { angles: [2], boards: sizes.size, first_seed: 10, budget }
  tries = List.filled_by(sizes.size, at => Try { angle: 2, seed: 10 + u64(at), size: sizes[at] })
  Outcome(plan, 2, tries)
}

test "the worst board has the lowest seed in a tie" {
  expect outcome_of([3, 9, 1, 9]).worst == Try { angle: 2, seed: 11, size: 9 }
}

test "the median is the middle size, or the larger of the middle two" {
  expect outcome_of([7]).median == 7
  expect outcome_of([7, 2]).median == 7
  expect outcome_of([9, 1, 4]).median == 4
  expect outcome_of([5, 9, 1, 4]).median == 5
}

// Takes each angle, and its worst skew.
fn chosen_angle(worsts: [(Angle, Femtoseconds)], budget: Budget? = none) -> Angle {
  plan = Plan { angles: worsts.map(each => each.0), boards: 1, first_seed: 1, budget }
  outcomes = worsts.map(((angle, size)) => { Outcome(plan, angle, [Try { angle, seed: 1, size }]) })

  choose(outcomes).angle
}

test "the smallest worst is chosen, then the angle nearest 0, then the positive one" {
  expect chosen_angle([(0, 9), (1, 5), (2, 4), (3, 6)]) == 2
  expect chosen_angle([(-3, 4), (-1, 4), (0, 5), (2, 4)]) == -1
  expect chosen_angle([(-1, 4), (0, 5), (1, 4)]) == 1
}

test "a board is only over budget if its skew is greater" {
  expect outcome_of([4, 5, 6, 6], budget: 0.005).over_budget == 2
  expect outcome_of([0, 1], budget: 0).over_budget == 1
}

test "of the angles that meet a budget, the nearest 0 is chosen, and not the best" {
  expect chosen_angle([(0, 9), (1, 5), (2, 4)], budget: 0.005) == 1
  expect chosen_angle([(-2, 1), (-1, 5), (0, 6), (2, 1)], budget: 0.005) == -1
  expect chosen_angle([(-1, 1), (0, 6), (1, 5)], budget: 0.005) == 1
}

test "if no angle meets the budget, the smallest worst is chosen" {
  expect chosen_angle([(0, 9), (1, 5), (2, 4), (3, 4)], budget: 0.003) == 2
}
