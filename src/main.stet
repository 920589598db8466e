// The command line: it reads the options and prints the result.
import cli
import ./route { Point }
import ./units { Length }

// Works out how much a board's glass weave skews a differential pair. Lengths are in mm.
data Options {
  points: List<Point>,  // the corners of the pair's centerline, in order
  step: Length = 0.02,  // the length of each step along the route
} where points.any(point => point != points[0]), "the route needs at least two different points"

Options is cli.Cli { points as "POINT", step as "--step MM" }

fn main() -> u8 {
  options = cli.read<Options>("weave-skew") catch e { return cli.report(e) }
  segments = route.segments(options.points)
  length = units.millimeters_text(route.total_length(segments))
  step_count = segments.sum(segment => segment.step_count(options.step))
  Console.print("route: {length} mm in {step_count.with_noun("step", "steps")}")
  0
}
