// Compares a study with what a person would work out from a single run of each of its boards.
import server/scenarios { CommandResult, run_command }
import ./board { Board }
import ./laminate { Laminate }
import ./route { Point, Segment }
import ./stripline { Stripline }
import ./tool { saved_svg, with_tool }
import ./units { Millimeters }
import ./weave { Cloth, Weave }

// The route is short, and the constants can be close, so that skews often tie.
const design = "--pitch 0.42 --bundle-width 0.25 --resin 3 --width 0.1 --spacing 0.12"

const materials: List<Laminate> = [
  Laminate { glass: 3, resin: 3 },
  Laminate { glass: 3.01, resin: 3 },
  Laminate { glass: 6.1, resin: 3 },
  Laminate { glass: 6.1, resin: 3, overall: 3.6 },
  Laminate { glass: 6.1, resin: 3, overall: 5 },
]

type Count = Int where 1 <= it <= 4
type Millionths = Int where 0 <= it <= 360_000_000
type Start = Int where -3 <= it <= 1
type Gap = Int where 1 <= it <= 90_000_000
type Nudge = Int where -1 <= it <= 1
type Tenths = Int where -4 <= it <= 4
type Corners = List<(Tenths, Tenths)> where it.size <= 2

// The first angle is `start` gaps from 0, so that opposite angles come up. A budget is some board's
// skew, or a femtosecond from it.
data Choices {
  material: u8,
  seed: u32,
  boards: Count,
  angles: Count,
  start: Start,
  gap: Gap,
  tolerance: Millionths,
  budget: (u8, Nudge)?,
  corners: Corners,
}

fn degrees(millionths: Int) -> Text { (F64(millionths) / 1e6).to_fixed(6).without_trailing_zeros() }
fn picoseconds(femtoseconds: Int) -> Text { (F64(femtoseconds) / 1e3).to_fixed(3) }

fn Choices.laminate(self) -> Laminate { materials[Int(@material) % materials.size] }

fn Choices.points(self) -> List<Point> {
  corners = @corners.map(((x, y)) => Point {
    x: Millimeters.units(x * 100_000),
    y: Millimeters.units(y * 100_000),
  })

  corners + [Point { x: 0, y: 0 }, Point { x: 0.8, y: 0 }]
}

fn Choices.run(self, arguments: Str) -> CommandResult {
  var words: List<Text> = [design, "--glass {@laminate().glass}", arguments]
  if @laminate().overall is some(dk) { words.push("--laminate {dk}") }
  run_command((words + @points().map(point => "{point}")).join(" "))
}

// Drawing every try would be slow, so this only walks the board.
fn Choices.size_at(self, angle: Int, index: Int) -> Int {
  board = Board {
    weave: Weave(Cloth { pitch: 0.42, bundle_width: 0.25, wander: 0.042 }, u64(@seed) + u64(index)),
    laminate: @laminate(),
    line: Stripline { width: 0.1, spacing: 0.12, planes: 0.3 },
    route: route.segments(@points()),
    angle: F64(angle) / 1e6,
    step: 0.02,
  }

  board.totals().skew.abs()
}

fn heading(segment: Segment) -> (Int, Int) {
  (segment.to.x.units - segment.from.x.units, segment.to.y.units - segment.from.y.units)
}

// Returns the angle of each segment that runs in a main direction, in millionths of a degree.
pub fn main_headings(segments: [Segment]) -> List<Int> {
  segments.filter_map(segment => {
    (x, y) = heading(segment)
    sharing = segments.filter(other => {
      (other_x, other_y) = heading(other)
      i128(x) * other_y == i128(y) * other_x or i128(x) * other_x == -i128(y) * other_y
    })

    if 10 * route.total_length(sharing) < route.total_length(segments) { return none }
    (F64(y).atan2(F64(x)).to_degrees() * 1e6).round().to_int()
  })
}

// Returns the angles at which a board is tried, lowest first.
fn Choices.angles_to_try(self, angle: Int, index: Int) -> List<Int> {
  last = @boards - 1
  var angles: List<Int> = [angle]
  if last == 0 {
    angles += [angle - @tolerance, angle + @tolerance]
  } else {
    reach = @tolerance * (2 * index - last).abs() / last
    angles.push(if 2 * index < last { angle - reach } else { angle + reach })
  }

  for own in main_headings(route.segments(@points())) {
    for quarters in -10..=10 {
      lined_up = quarters * 90_000_000 - own
      if (lined_up - angle).abs() <= @tolerance { angles.push(lined_up) }
    }
  }

  Set.of(angles).keys().sorted()
}

data SingleRun { arguments: Text, summary: Text, warnings: Text, size: Int }

// Runs a board's worst try.
fn Choices.single_run(self, angle: Int, index: Int) -> SingleRun {
  tries = @angles_to_try(angle, index).map(tried => (tried, @size_at(tried, index)))
  (turned, size) = tries.sorted_by(each => -each.1)[0]
  arguments = "--angle {degrees(turned)} --seed {Int(@seed) + index}"
  CommandResult { stdout: summary, stderr: warnings, .. } = @run(arguments)
  expect summary.lines()[3].words().list()[1].trim_prefix("-") == picoseconds(size)
  SingleRun { arguments, summary, warnings, size }
}

// The runs are sorted from the worst to the best, and by seed in a tie.
data Row { angle: Int, runs: List<SingleRun> }

fn Row.count_over(self, budget: Int) -> Int { @runs.count(run => run.size > budget) }

fn Row.line(self, budget: Int?) -> Text {
  worst = picoseconds(@runs[0].size)
  median = picoseconds(@runs[(@runs.size - 1) / 2].size)
  var line = "angle {degrees(@angle)}: worst {worst} ps, median {median} ps"
  if budget is some(most) {
    line.add(", {@count_over(most)} of {@runs.size} over budget")
  }

  line + "\n"
}

// Returns the chosen row, and whether it meets the budget.
fn choice(rows: [Row], budget: Int?) -> (Row, Bool) {
  // These run 0, 1, -1, 2, -2 and so on.
  outward = rows.reversed().sorted_by(row => row.angle.abs())
  var best = outward[0]
  for row in outward {
    if budget is some(most) and row.count_over(most) == 0 { return (row, true) }
    if row.runs[0].size < best.runs[0].size { best = row }
  }

  (best, false)
}

fn expect_single_runs_agree(choices: Choices) {
  Choices { seed, boards, start, gap, tolerance, .. } = choices
  rows = List.filled_by(choices.angles, at => {
    angle = (start + at) * gap
    runs = List.filled_by(boards, index => choices.single_run(angle, index))
    Row { angle, runs: runs.sorted_by(run => -run.size) }
  })

  sizes = rows.flat_map(row => row.runs.map(run => run.size))
  budget = choices.budget.map(((at, nudge)) => max(sizes[Int(at) % sizes.size] + nudge, 0))
  (chosen, is_met) = choice(rows, budget)
  worst = chosen.runs[0]

  var arguments = "--seed {seed} --boards {boards} --tolerance {degrees(tolerance)}"
  arguments.add(
    " --angles {degrees(start * gap)}:{degrees(rows[rows.size - 1].angle)}:{degrees(gap)}"
  )
  var expected = CommandResult {
    stdout: rows.map(row => row.line(budget)).join(""),
    stderr: worst.warnings,
  }

  expected.stdout.add("chosen   angle {degrees(chosen.angle)}, whose worst board is ")
  expected.stdout.add("{worst.arguments}\n{worst.summary}")
  if budget is some(most) {
    arguments.add(" --budget {picoseconds(most)}")
    expected.stdout.add(
      "budget   {picoseconds(most)} ps, {if is_met { "met" } else { "missed" }}\n"
    )
    expected.exit_code = if is_met { 0 } else { 3 }
  }

  expect choices.run("{arguments} -o study.svg") == expected

  // The picture is the named board's, with more after it. The first line has its height.
  _ = choices.run(worst.arguments)
  single = saved_svg().lines()
  expect saved_svg("study.svg").lines()[1..single.size - 1] == single[1..single.size - 1]
}

test "a study says just what single runs of its boards would" (choices: Choices) with scenarios {
  set_time_limit(120s)
  with_tool(() => expect_single_runs_agree(choices))
}
