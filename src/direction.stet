// The directions in which a route mostly runs. Its skew peaks where one lines up with the weave.
import ./route { Segment }
import ./units { Degrees, Nanometers }

// Degrees counterclockwise from the route's x axis. The weave looks the same after a quarter turn.
pub type Direction = Degrees where 0 <= it <= 90

// Returns a segment's run and rise in lowest terms, turned by quarters into the first quadrant. So
// two segments have the same slope just if they're exactly parallel or square to each other.
fn slope(segment: Segment) -> (Int, Int) {
  across = segment.to.x.units - segment.from.x.units
  up = segment.to.y.units - segment.from.y.units
  if across == 0 or up == 0 { return (1, 0) }

  common = across.gcd(up)
  (run, rise) = (across.abs() / common, up.abs() / common)
  if across.sign() == up.sign() { (run, rise) } else { (rise, run) }
}

// Returns each direction that has a tenth of the route's length or more, to the nearest millionth
// of a degree.
pub fn main_directions(segments: [Segment]) -> List<Direction> {
  var lengths = Map<(Int, Int), Nanometers>()
  for segment in segments { lengths.get_or_insert(slope(segment), 0) += segment.length }

  total = route.total_length(segments)
  var found = List<Direction>()
  for (run, rise), length in lengths {
    if 10 * length < total { continue }
    millionths = (F64(rise).atan2(F64(run)).to_degrees() * 1e6).round().to_int(0, 90_000_000)
    found.push(Degrees.units(millionths else panic("a slope is in the first quadrant")))
  }

  found
}
