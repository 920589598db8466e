import ./route { Point }
import ./study_model
import ./units { Millimeters }

fn directions_of(points: Str) -> List<Direction> {
  corners = points.words().map(word => Point.read(word) else panic("{word} isn't a point"))
  main_directions(route.segments(corners))
}

test "parallel and square segments share a direction, either way round" {
  expect directions_of("0,0 1,0 1,5 -2,5 -2,3") == [0]
  expect directions_of("0,0 4,3 -2,11 -6,8 0,0") == [36.869898]
  expect directions_of("0,0 4,3 8,0") == [36.869898, 53.130102]
}

test "a segment that's a nanometer off has a direction of its own" {
  expect directions_of("0,0 9999,0 9999.000001,1000") == [0]
  expect directions_of("0,0 9999,0 9999.000001,5000") == [0, 90]
}

test "a route can have ten main directions, or none" {
  // Each of these is 1105 mm long, and no two are parallel or square.
  moves = [
    (1105, 0),
    (1104, 47),
    (1100, 105),
    (1092, 169),
    (1073, 264),
    (1071, 272),
    (1020, 425),
    (1001, 468),
    (975, 520),
    (952, 561),
    (943, 576),
  ]

  (count, expected) = each((10, 10), (11, 0))
  var x = -5000, y = 0, points = "-5000,0"
  for (across, up) in moves[..count] {
    x += across
    y += up
    points.add(" {x},{y}")
  }

  expect directions_of(points).size == expected
}

// A small grid makes parallel and square segments likely.
type Cell = Int where -3 <= it <= 3
type Corners = List<(Cell, Cell)> where it.size <= 20
type Scale = Int where 1 <= it <= 3_000_000_000

test "they're those found by comparing every two segments" (corners: Corners, scale: Scale) {
  points = corners.map(((x, y)) => Point {
    x: Millimeters.units(x * scale),
    y: Millimeters.units(y * scale),
  })

  segments = route.segments(points)
  expected = study_model.main_headings(segments).map(angle => angle.floor_mod(90_000_000))
  expect main_directions(segments).map(found => found.units).sorted()
    == Set.of(expected).keys().sorted()
}
