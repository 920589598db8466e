import vectors { vec2 }
import ./route { Point }
import ./sample_board { board_of, straight, wandering }
import ./units { Millimeters }
import ./weave { Thread }

fn Board.skew(self) -> Femtoseconds {
  @walk(_ => {}).skew
}

fn run_of(length: Millimeters, y: Millimeters) -> List<Point> {
  [Point { x: 0, y }, Point { x: length, y }]
}

// Returns where the first of a thread's bundles lies, if it doesn't wander.
fn first_bundle(seed: u64, thread: Thread = :warp) -> Millimeters {
  center = Weave(straight, seed).centerline(thread, 0, 0.0)
  Millimeters.units(center.round().to_int() else panic("it's within a pitch of 0"))
}

// A small grid makes repeated points and U-turns likely.
type Tenths = Int where -20 <= it <= 20
type Corners = List<(Tenths, Tenths)> where it.size <= 6
type StepMicrons = Int where 20 <= it <= 3000

fn points_of(corners: Corners) -> List<Point> {
  corners.map(((x, y)) => Point {
    x: Millimeters.units(x * 100_000),
    y: Millimeters.units(y * 100_000),
  })
}

test "in one material, each leg has the textbook delay and there's no skew" {
  uniform = Laminate { glass: 4, resin: 4 }
  step: Length = each(0.001, 0.037, 500)
  totals = Board { ..board_of(wandering, 1, run_of(100, 0)), laminate: uniform, step }.walk(_ => {})
  expect totals.p_delay == 667_128 and totals.n_delay == 667_128 and totals.skew == 0
}

test "the leg that's over a bundle is the slower one" (seed: u64) {
  center = first_bundle(seed)

  // Worked out separately, by integrating the root of the dielectric constant along each leg.
  expect (board_of(straight, seed, run_of(10, center - 0.125)).skew() - 11_702).abs() <= 2
  expect (board_of(straight, seed, run_of(10, center + 0.125)).skew() + 11_702).abs() <= 2
  expect board_of(straight, seed, run_of(10, center)).skew().abs() <= 1
}

test "each step is read at its own middle, even a shortened one" (seed: u64) {
  // P runs along a bundle, and N between two. The first step's middle is between two of the bundles
  // that cross them. The second's is on one, but would be between two if that step were as long.
  x = first_bundle(seed, :fill) - 0.25
  y = first_bundle(seed, :warp) - 0.125
  board = Board {
    ..board_of(straight, seed, [Point { x, y }, Point { x: x + 1.5, y }]),
    line: Stripline { width: 0.0001, spacing: 0.2499, planes: 0.3 },
    step: 1,
  }

  var steps = List<Step>()
  totals = board.walk(step => steps.push(step))
  expect steps.map(step => step.length) == [1_000_000, 500_000]
  expect steps.map(step => F64(step.p.dk)) == [4.5, 6.0]
  expect steps.map(step => F64(step.n.dk)) == [3.0, 4.5]

  // (√4.5 + √6 / 2) mm and (√3 + √4.5 / 2) mm, over the speed of light.
  expect totals.p_delay == 11_161 and totals.n_delay == 9315
}

fn Board.steps_with(self, overall: Dk?) -> List<Step> {
  var steps = List<Step>()
  _ = Board { ..self, laminate: Laminate { ..@laminate, overall } }.walk(step => steps.push(step))
  steps
}

test "a board averages its datasheet's constant, while the glass fits" {
  overall: Dk = each(3, 3.6, 4.2)
  steps = Board { ..board_of(wandering, 1, run_of(100, 0)), angle: 30.0 }.steps_with(overall)
  expect (steps.sum(step => F64(step.p.dk)) / F64(steps.size)).is_near(F64(overall), 0.01)
}

test "a datasheet's constant that's too high to fit moves no step, and stops at the glass's" {
  board = Board { ..board_of(wandering, 1, run_of(10.01, 0)), angle: 30.0 }
  steps = board.steps_with(each(4.5, 6))
  expect steps.map(step => (step.start, step.length))
    == board.steps_with(none).map(step => (step.start, step.length))
  expect steps.map(step => step.p.dk).max() == 6 and steps.map(step => step.n.dk).max() == 6
}

test "an angle to the weave takes most of the skew away" {
  seed = u64(each(0..5))
  along = board_of(straight, seed, run_of(100, first_bundle(seed) - 0.125))
  expect Board { ..along, angle: 10.0 }.skew().abs() < along.skew() / 50
}

test "the angle turns the route counterclockwise about the origin, and P is on the left" {
  board = board_of(straight, 1, [Point { x: 1, y: 0 }, Point { x: 3, y: 0 }])
  track = Board { ..board, angle: each(90.0, -270.0, 450.0) }.track(board.route[0])
  expect track.position(:p, 500_000.0) == vec2(-125_000.0, 1_500_000.0)
  expect track.position(:n, 500_000.0) == vec2(125_000.0, 1_500_000.0)
}

test "walking a route backward swaps the legs" (seed: u64, degrees: i16) {
  points = [Point { x: 0, y: 0 }, Point { x: 3, y: 4 }, Point { x: 3, y: -1 }]
  forward = Board { ..board_of(wandering, seed, points), angle: F64(degrees) }
  backward = Board { ..forward, route: route.segments(points.reversed()) }
  expect (forward.skew() + backward.skew()).abs() <= 1
}

test "a much finer step gives nearly the same skew" {
  board = board_of(wandering, u64(each(0..3)), run_of(2, 0))
  expect (Board { ..board, step: 0.00005 }.skew() - board.skew()).abs() <= 2
}

test "the steps that are reported follow every rule" (
  seed: u64,
  corners: Corners,
  laminate: Laminate,
  microns: StepMicrons,
  degrees: i16,
) {
  board = Board {
    ..board_of(wandering, seed, points_of(corners)),
    laminate,
    angle: F64(degrees),
    step: Millimeters.units(microns * 1000),
  }

  var steps = List<Step>()
  totals = board.walk(step => steps.push(step))

  var expected_lengths = List<Int>()
  for segment in board.route {
    var left = Int(segment.length)
    while left > 0 {
      expected_lengths.push(min(left, microns * 1000))
      left -= microns * 1000
    }
  }

  expect steps.map(step => step.length) == expected_lengths

  var distance = 0, skew = 0
  for step in steps {
    expect step.start == distance
    distance += step.length
    skew += step.p.timing.delay - step.n.timing.delay
    expect step.skew == skew
    for reading in [step.p, step.n] {
      root = F64(reading.dk).sqrt()
      expect min(laminate.glass, laminate.resin) <= reading.dk
      expect reading.dk <= max(laminate.glass, laminate.resin)
      expect F64(reading.timing.delay).is_near(F64(step.length) * root / 299.792458, 1.01)
      expect (reading.ohms * root).is_near(board.line.vacuum_ohms(), 1e-9)
    }
  }

  expect totals.skew == skew
  expect totals.p_delay == steps.sum(step => step.p.timing.delay)
  expect totals.n_delay == steps.sum(step => step.n.timing.delay)
}
