// The command line, and the board that it describes.
import cli
import ./board { Board }
import ./direction { main_directions }
import ./laminate { Dk, Laminate, is_mixture }
import ./plan { BoardCount, Budget, Plan, Tolerance, has_seeds }
import ./route { Point }
import ./stripline { Stripline }
import ./sweep { Sweep }
import ./units { Angle, Degrees, Length, Millimeters }
import ./weave { Cloth, Weave }

// A single run takes any number of degrees. A study needs `exact`, which is none if the number has
// too many decimal places or is too far from 0. The float alone couldn't tell.
pub data GivenAngle { degrees: F64, exact: Angle? }

pub GivenAngle is Shown {
  fn text(self) -> Text { "{@degrees}" }
}

pub GivenAngle is FromText {
  misfit = "has to be a number, such as 0.5 or 1e-8"

  fn read(text: Str) -> GivenAngle? {
    GivenAngle { degrees: try text.to_float(), exact: units.read_angle(text) }
  }
}

// Works out how much a board's glass weave skews a differential pair. Lengths are in mm.
// A study tries each board at the angle itself, at its place in an even spread across --tolerance
// (or a lone board at both ends), and at each angle in that range that lines one of the route's
// main directions up with the weave. A board's worst try counts.
pub data Options {
  points: List<Point>,    // X,Y of each corner of the pair's centerline, in order
  pitch: Length,          // from the center of one glass bundle to the next
  bundle_width: Length,   // the width of a glass bundle
  glass: Dk,              // the glass's dielectric constant
  resin: Dk,              // the resin's dielectric constant
  laminate: Dk?,          // the datasheet's dielectric constant, which scales the amount of glass
  width: Length,          // the width of each trace
  spacing: Length,        // the gap between the two traces
  angle: GivenAngle?,     // turns the route counterclockwise on the weave (0 by default)
  seed: u64 = 1,          // chooses where the bundles lie and how they wander
  wander: Millimeters?,   // the furthest that a bundle strays (a tenth of the pitch by default)
  planes: Length = 0.3,   // the distance between the planes above and below the pair
  step: Length = 0.02,    // the length of each step, with a warning above a tenth of the pitch
  boards: BoardCount?,    // studies this many boards, with seeds from --seed up (1 by default)
  angles: Sweep?,         // studies each of these angles, in place of --angle
  tolerance: Tolerance?,  // also tries boards up to this far off each angle (0 by default)
  budget: Budget?,        // studies which angles keep the skew within this (exits with 3 if none)
  out: cli.File?,         // where to save the plots (skew.svg by default)
}
  where points.any(point => point != points[0]), "the route needs at least two different points",
    bundle_width <= pitch, "--bundle-width can't be more than --pitch",
    0 <= (wander else 0) <= pitch, "--wander has to be from 0 to --pitch",
    angle is none or angles is none, "--angle and --angles can't both be given",
    not is_study(boards, angles, tolerance, budget) or study_angle(angle) is not none,
    "in a study, --angle has to be from -360 to 360, with at most 6 decimal places",
    has_seeds(seed, boards else 1), "--seed and --boards run past the largest seed",
    is_mixture(laminate else resin, glass, resin), "--laminate has to be from --resin to --glass"

fn is_study(boards: BoardCount?, angles: Sweep?, tolerance: Tolerance?, budget: Budget?) -> Bool {
  boards is not none or angles is not none or tolerance is not none or budget is not none
}

fn study_angle(given: GivenAngle?) -> Angle? {
  if given is some(angle) { angle.exact } else { 0 }
}

pub Options is cli.Cli {
  points as "POINT",
  pitch as "--pitch MM",
  bundle_width as "--bundle-width MM",
  glass as "--glass DK",
  resin as "--resin DK",
  laminate as "--laminate DK",
  width as "--width MM",
  spacing as "--spacing MM",
  angle as "--angle DEGREES",
  wander as "--wander MM",
  planes as "--planes MM",
  step as "--step MM",
  angles as "--angles FROM:TO:BY",
  tolerance as "--tolerance DEGREES",
  budget as "--budget PS",
  out as "-o --out FILE"
}

pub fn Options.board(self) -> Board {
  wander = @wander else Millimeters.units(@pitch.units / 10)
  Board {
    weave: Weave(Cloth { pitch: @pitch, bundle_width: @bundle_width, wander }, @seed),
    laminate: Laminate { glass: @glass, resin: @resin, overall: @laminate },
    line: Stripline { width: @width, spacing: @spacing, planes: @planes },
    route: route.segments(@points),
    angle: @angle?.degrees else 0.0,
    step: @step,
  }
}

// Returns none for a single run.
pub fn Options.plan(self) -> Plan? {
  if not is_study(@boards, @angles, @tolerance, @budget) { return none }

  angles: List<Angle> = if @angles is some(range) {
    sweep.angles(range)
  } else {
    [study_angle(@angle) else panic("a study's angle is checked as it's read")]
  }

  Plan {
    angles,
    boards: @boards else 1,
    first_seed: @seed,
    tolerance: @tolerance else 0,
    directions: main_directions(route.segments(@points)),
    budget: @budget,
  }
}

// A study's board is the one that a single run lays, given that board's angle and seed.
pub proof fn study_lays_the_same_board(
  studied: Options,
  angle: Degrees,
  seed: u64,
  single: Options,
) {
  require single.seed == seed
  require single.angle is some(given)
    and identical(given.degrees, F64.from_decimal(angle.units, -6))
  require single.points == studied.points, single.step == studied.step
  require single.pitch == studied.pitch,
    single.bundle_width == studied.bundle_width,
    single.wander == studied.wander
  require single.glass == studied.glass,
    single.resin == studied.resin,
    single.laminate == studied.laminate
  require single.width == studied.width,
    single.spacing == studied.spacing,
    single.planes == studied.planes
  claim identical(studied.board().laid_at(angle, seed), single.board())
}

// The laminate's constant reaches the board, and moves no bundle and no step. Nor does it make a
// run a study, or change a study's plan.
pub proof fn laminate_changes_nothing_else(given: Options) {
  plain = Options { ..given, laminate: none }
  materials = Laminate { glass: given.glass, resin: given.resin, overall: given.laminate }
  claim identical(given.board(), Board { ..plain.board(), laminate: materials })
  claim identical(given.plan(), plain.plan())
}
