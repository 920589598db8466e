// The pair's centerline, and how its segments are cut into steps.
import vectors { Vec2, vec2 }
import ./units { Coordinate, Length, Millimeters, Nanometers }

pub data Point { x: Coordinate, y: Coordinate }

pub Point is Shown {
  fn text(self) -> Text {
    "{units.millimeters_text(@x.units)},{units.millimeters_text(@y.units)}"
  }
}

pub Point is FromText {
  misfit = "has to be X,Y in mm, each from -10000 to 10000 with at most 6 decimal places"

  fn read(text: Str) -> Point? {
    (x, y) = text.cut(',')
    Point { x: try read_coordinate(x), y: try read_coordinate(try y) }
  }
}

fn read_coordinate(text: Str) -> Coordinate? { Coordinate.of(try Millimeters.read(text.trim())) }

// Returns the point in nanometers.
pub fn Point.position(self) -> Vec2<F64> { vec2(F64(@x.units), F64(@y.units)) }

// No two points are further apart than this.
pub type SegmentLength = Nanometers where 1 <= it <= 30_000_000_000

// Returns the square of the distance between two points, in square nanometers.
spec fn squared_distance(from: Point, to: Point) -> Int {
  across = to.x.units - from.x.units
  up = to.y.units - from.y.units
  across * across + up * up
}

// Says whether the distance between two points is within half a nanometer of `length`.
pub spec fn is_nearest_length(from: Point, to: Point, length: Int) -> Bool {
  (2 * length - 1) * (2 * length - 1)
    < 4 * squared_distance(from, to)
    < (2 * length + 1) * (2 * length + 1)
}

// Returns the distance between two points, rounded to the nearest nanometer.
fn distance(from: Point, to: Point) -> SegmentLength {
  require from != to
  claim is_nearest_length(from, to, result)

  across = i128(to.x.units - from.x.units)
  up = i128(to.y.units - from.y.units)
  square = across * across + up * up

  // A float can round the wrong way near a half, so it's only a first guess.
  var length = (to.position() - from.position()).length().to_int_clamped(1, 30_000_000_000)
  while i128(length) * (length + 1) < square { length += 1 }
  while i128(length) * (length - 1) >= square { length -= 1 }
  length
}

// The length is rounded to the nearest nanometer.
pub data Segment { from: Point, to: Point, length: SegmentLength }

// Returns the segments of a polyline. A point that repeats the one before it adds none.
pub fn segments(points: [Point]) -> List<Segment> {
  // There's one for each move from a point to a different one, in order.
  spec moves = range_list(1, points.size).filter(index => points[index - 1] != points[index])
  claim result.map(segment => segment.from) == moves.map(index => points[index - 1])
  claim result.map(segment => segment.to) == moves.map(index => points[index])
  claim every segment in result { is_nearest_length(segment.from, segment.to, segment.length) }

  var found = List<Segment>()
  for index in 1..points.size {
    from = points[index - 1]
    to = points[index]
    if from == to { continue }
    found.push(Segment { from, to, length: distance(from, to) })
  }

  found
}

pub fn total_length(route: [Segment]) -> Nanometers { route.sum(segment => segment.length) }

// One step of a segment. `start` is measured from the start of the segment.
pub data Span { start: Nanometers, length: SegmentLength }

pub fn Segment.step_count(self, step: Length) -> Int { @length.ceil_div(step.units) }

pub fn Segment.span(self, step: Length, index: Int) -> Span {
  require 0 <= index < @step_count(step)

  start = index * step.units
  Span { start, length: min(step.units, @length - start) }
}

// The steps run from one end of a segment to the other, with no gap and no overlap. Each is as long
// as was asked for, apart from the last, which may be shorter.
pub proof fn steps_cover_segment(segment: Segment, step: Length) {
  spec last = segment.step_count(step) - 1
  claim last >= 0 and segment.span(step, 0).start == 0
  claim every index in 0..last {
    segment.span(step, index).length == step.units
      and segment.span(step, index + 1).start == segment.span(step, index).start + step.units
  }

  claim 0 < segment.span(step, last).length <= step.units
  claim segment.span(step, last).start + segment.span(step, last).length == segment.length
}

// Where a step has to be, for the claims about a walk: from `from` to `to` along a segment, which
// starts `before` into the route.
pub spec data Place { segment: Segment, before: Int, from: Int, to: Int }

pub spec fn Place.start(self) -> Int { @before + @from }
pub spec fn Place.length(self) -> Int { @to - @from }

// Cuts a segment at each multiple of the step that falls inside it.
pub spec fn places_in(segment: Segment, before: Int, step: Length) -> [Place] {
  range_list(0, segment.length.ceil_div(step.units)).map(index => Place {
    segment,
    before,
    from: index * step.units,
    to: min((index + 1) * step.units, segment.length),
  })
}

// The places of all of a route's steps, in order.
pub spec fn places(route: [Segment], step: Length) -> [Place] {
  claim every place in result { 0 <= place.from < place.to <= place.segment.length }

  last = route.last() else return []
  earlier = route[..route.size - 1]
  places(earlier, step) + places_in(last, earlier.sum(segment => segment.length), step)
}

pub proof fn places_cover_route(route: [Segment], step: Length) {
  spec all = places(route, step)

  // They run from one end of the route to the other, with no gap and no overlap.
  claim all.size >= route.size
  claim if all.first() is some(first) { first.start() == 0 }
  claim every at in 1..all.size {
    all[at].start() == all[at - 1].start() + all[at - 1].length()
  }

  claim if all.last() is some(last) {
    last.start() + last.length() == route.sum(segment => segment.length)
  }

  // None runs past a corner, and only one that ends at a corner is short.
  claim every place in all { 0 <= place.from < place.to <= place.segment.length }
  claim every place in all { place.length() <= step.units }
  claim every place in all {
    place.length() == step.units or place.to == place.segment.length
  }
}

// The places of the first few segments are the route's first places.
pub proof fn places_start(route: [Segment], step: Length, count: Int) {
  require 0 <= count <= route.size
  claim places(route[..count], step).is_prefix_of(places(route, step))
}
