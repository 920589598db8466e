fn board_angles(angle: Angle, boards: BoardCount, tolerance: Tolerance) -> List<Degrees> {
  plan = Plan { angles: [angle], boards, first_seed: 1, tolerance }
  List.filled_by(boards, index => plan.sample(angle, index).angle)
}

test "the boards spread evenly across the tolerance, and a lone one has no offset" {
  expect board_angles(4, 3, 1) == [3, 4, 5]
  expect board_angles(360, 2, 360) == [0, 720]
  expect board_angles(4, 1, 2) == [4]
}

test "it's the offset that's rounded toward zero, and not the angle" {
  expect board_angles(5, 4, 2) == [3, 4.333334, 5.666666, 7]
  expect board_angles(-5, 4, 2) == [-7, -5.666666, -4.333334, -3]
}

fn first_tries(
  angle: Angle,
  boards: BoardCount,
  tolerance: Tolerance,
  directions: [Direction],
) -> List<Degrees> {
  Plan { angles: [angle], boards, first_seed: 1, tolerance, directions }.tries(angle, 0)
}

test "a board is tried at its place, at the angle, and where the route lines up" {
  expect first_tries(1, 2, 3, [0]) == [-2, 0, 1]
  expect first_tries(1, 1, 3, [0]) == [-2, 0, 1, 4]
  expect first_tries(10, 2, 120, [30]) == [-110, -30, 10, 60]
}

test "the tolerance includes its ends, and no more" {
  expect first_tries(-2, 2, 2, [0]) == [-4, -2, 0]
  expect first_tries(-2, 2, 1.999999, [0]) == [-3.999999, -2]
}

test "no angle is tried twice, so without a tolerance there's one try" {
  expect first_tries(0, each(1, 2), 0, [0, 90, 45]) == [0]
  expect first_tries(360, 1, 360, [0, 90]) == [0, 90, 180, 270, 360, 450, 540, 630, 720]
}
