fn spread(angle: Angle, boards: BoardCount, tolerance: Tolerance) -> List<Degrees> {
  plan = Plan { angles: [angle], boards, first_seed: 1, tolerance }
  List.filled_by(boards, index => plan.spread_angle(angle, index))
}

test "the boards spread evenly across the tolerance" {
  expect spread(4, 3, 1) == [3, 4, 5]
  expect spread(360, 2, 360) == [0, 720]
}

test "it's the offset that's rounded toward zero, and not the angle" {
  expect spread(5, 4, 2) == [3, 4.333334, 5.666666, 7]
  expect spread(-5, 4, 2) == [-7, -5.666666, -4.333334, -3]
}

fn first_board_angles(
  angle: Angle,
  boards: BoardCount,
  tolerance: Tolerance,
  directions: [Direction],
) -> List<Degrees> {
  Plan { angles: [angle], boards, first_seed: 1, tolerance, directions }.angles_to_try(angle, 0)
}

test "a board is tried at its place, at the angle, and where the route lines up" {
  expect first_board_angles(1, 2, 3, [0]) == [-2, 0, 1]
  expect first_board_angles(1, 1, 3, [0]) == [-2, 0, 1, 4]
  expect first_board_angles(10, 2, 120, [30]) == [-110, -30, 10, 60]
}

test "a lone board has no place in a spread, and is tried at the angle and at both ends" {
  expect first_board_angles(4, 1, 2, []) == [2, 4, 6]
}

test "the tolerance includes its ends, and no more" {
  expect first_board_angles(-2, 2, 2, [0]) == [-4, -2, 0]
  expect first_board_angles(-2, 2, 1.999999, [0]) == [-3.999999, -2]
}

test "no angle is tried twice, so without a tolerance there's one try" {
  expect first_board_angles(0, each(1, 2), 0, [0, 90, 45]) == [0]
  expect first_board_angles(360, 1, 360, [0, 90]) == [0, 90, 180, 270, 360, 450, 540, 630, 720]
}
