fn step_lengths(segment: Segment, step: Length) -> List<Int> {
  List.filled_by(segment.step_count(step), index => Int(segment.span(step, index).length))
}

const origin = Point { x: 0, y: 0 }

test "a point is two numbers of millimeters" {
  expect Point.read("1.5,-2") == Point { x: 1.5, y: -2 }
  expect Point.read("1.5, -2") == Point { x: 1.5, y: -2 }
  expect Point.read(each("", "1", "1,", ",1", "1,2,3", "a,b", "10001,0", "0.0000001,0")) is none
}

test "a point reads back as it prints" (point: Point) { expect Point.read("{point}") == point }

test "the last step is shortened to fit" {
  segment = segments([origin, Point { x: 3, y: 4 }])[0]
  expect step_lengths(segment, 2) == [2_000_000, 2_000_000, 1_000_000]
  expect step_lengths(segment, 2.5) == [2_500_000, 2_500_000]
  expect step_lengths(segment, 4.999999) == [4_999_999, 1]
  expect step_lengths(segment, 9) == [5_000_000]
}

test "a diagonal is measured to the nearest nanometer" {
  expect total_length(segments([origin, Point { x: 1, y: 1 }])) == 1_414_214
  corners = [Point { x: -10_000, y: -10_000 }, Point { x: 10_000, y: 10_000 }]
  expect total_length(segments(corners)) == 28_284_271_247
}

test "so is one that's within a float's error of half a nanometer" {
  // These are 100,000,000.499999999 nm and 96,344,667.500000004 nm long.
  expect total_length(segments([origin, Point { x: 100, y: 0.01 }])) == 100_000_000
  expect total_length(segments([origin, Point { x: 96.344666, y: 0.017001 }])) == 96_344_668
}

test "the segments join up and visit every point in order" (points: List<Point>) {
  var distinct_points = copy points
  distinct_points.dedup()
  found = segments(points)
  expect found.size == max(distinct_points.size - 1, 0)
  for index, segment in found {
    expect segment.from == distinct_points[index] and segment.to == distinct_points[index + 1]
  }
}
