fn board_angles(angle: Angle, boards: BoardCount, tolerance: Tolerance) -> List<Degrees> {
  plan = Plan { angles: [angle], boards, first_seed: 1, tolerance }
  List.filled_by(boards, index => plan.sample(angle, index).angle)
}

test "the boards spread evenly across the tolerance, and a lone one has no offset" {
  expect board_angles(4, 3, 1) == [3, 4, 5]
  expect board_angles(360, 2, 360) == [0, 720]
  expect board_angles(4, 1, 2) == [4]
}

test "it's the offset that's rounded toward zero, and not the angle" {
  expect board_angles(5, 4, 2) == [3, 4.333334, 5.666666, 7]
  expect board_angles(-5, 4, 2) == [-7, -5.666666, -4.333334, -3]
}
