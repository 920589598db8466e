// The pair's centerline, and how its segments are cut into steps.
import vectors { Vec2, vec2 }
import ./units { Coordinate, Length, Millimeters, Nanometers }

pub data Point { x: Coordinate, y: Coordinate }

pub Point is Shown {
  fn text(self) -> Text {
    "{units.millimeters_text(@x.units)},{units.millimeters_text(@y.units)}"
  }
}

pub Point is FromText {
  misfit = "has to be X,Y in mm, each from -10000 to 10000 with at most 6 decimal places"

  fn read(text: Str) -> Point? {
    (x, y) = text.cut(',')
    Point { x: try read_coordinate(x), y: try read_coordinate(try y) }
  }
}

fn read_coordinate(text: Str) -> Coordinate? { Coordinate.of(try Millimeters.read(text.trim())) }

// Returns the point in nanometers.
pub fn Point.position(self) -> Vec2<F64> { vec2(F64(@x.units), F64(@y.units)) }

// No two points are further apart than this.
pub type SegmentLength = Nanometers where 1 <= it <= 30_000_000_000

// The length is rounded to the nearest nanometer.
pub data Segment { from: Point, to: Point, length: SegmentLength }

// Returns the segments of a polyline. A point that repeats the one before it adds none.
pub fn segments(points: [Point]) -> List<Segment> {
  var found = List<Segment>()
  for index in 1..points.size {
    from = points[index - 1]
    to = points[index]
    if from == to { continue }
    length = (to.position() - from.position()).length().round().to_int(1, 30_000_000_000)
      else panic("two different points are from 1 nm to 30 m apart")
    found.push(Segment { from, to, length })
  }

  found
}

pub fn total_length(route: [Segment]) -> Nanometers { route.sum(segment => segment.length) }

// One step of a segment. `start` is measured from the start of the segment.
pub data Span { start: Nanometers, length: SegmentLength }

pub fn Segment.step_count(self, step: Length) -> Int { @length.ceil_div(step.units) }

pub fn Segment.span(self, step: Length, index: Int) -> Span {
  require 0 <= index < @step_count(step)

  start = index * step.units
  Span { start, length: min(step.units, @length - start) }
}

// The steps run from one end of a segment to the other, with no gap and no overlap. Each is as long
// as was asked for, apart from the last, which may be shorter.
pub proof fn steps_cover_segment(segment: Segment, step: Length) {
  spec last = segment.step_count(step) - 1
  claim last >= 0 and segment.span(step, 0).start == 0
  claim every index in 0..last {
    segment.span(step, index).length == step.units
      and segment.span(step, index + 1).start == segment.span(step, index).start + step.units
  }

  claim 0 < segment.span(step, last).length <= step.units
  claim segment.span(step, last).start + segment.span(step, last).length == segment.length
}
