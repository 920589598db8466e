// Compares a study with what a person would work out from a single run of each of its boards.
import server/scenarios { CommandResult, read_file, run_command }
import ./main

// The route is short, and the constants can be close, so that skews often tie.
const design = "--pitch 0.42 --bundle-width 0.25 --resin 3 --width 0.1 --spacing 0.12 0,0 0.8,0"

const materials: List<Text> = [
  "--glass 3",
  "--glass 3.01",
  "--glass 6.1",
  "--glass 6.1 --laminate 3.6",
  "--glass 6.1 --laminate 5",
]

type Count = Int where 1 <= it <= 4
type Millionths = Int where 0 <= it <= 360_000_000
type Start = Int where -3 <= it <= 1
type Gap = Int where 1 <= it <= 90_000_000
type Nudge = Int where -1 <= it <= 1

// The first angle is `start` gaps from 0, so that opposite angles come up. A budget is some board's
// skew, or a femtosecond from it.
data Choices {
  material: u8,
  seed: u32,
  boards: Count,
  angles: Count,
  start: Start,
  gap: Gap,
  tolerance: Millionths,
  budget: (u8, Nudge)?,
}

fn degrees(millionths: Int) -> Text { (F64(millionths) / 1e6).to_fixed(6).without_trailing_zeros() }
fn picoseconds(femtoseconds: Int) -> Text { (F64(femtoseconds) / 1e3).to_fixed(3) }

fn Choices.run(self, arguments: Str) -> CommandResult {
  run_command("{design} {materials[Int(@material) % materials.size]} {arguments}")
}

data SingleRun { arguments: Text, summary: Text, size: Int }

fn Choices.single_run(self, angle: Int, index: Int) -> SingleRun {
  last = @boards - 1
  reach = if last == 0 { 0 } else { @tolerance * (2 * index - last).abs() / last }
  turned = if 2 * index < last { angle - reach } else { angle + reach }
  arguments = "--angle {degrees(turned)} --seed {Int(@seed) + index}"
  summary = @run(arguments).stdout
  skew = summary.lines()[3].words().list()[1].replace(".", "").to_int() else panic("no skew")
  SingleRun { arguments, summary, size: skew.abs() }
}

// The runs are sorted from the worst to the best, and by seed in a tie.
data Row { angle: Int, runs: List<SingleRun> }

fn Row.count_over(self, budget: Int) -> Int { @runs.count(run => run.size > budget) }

fn Row.line(self, budget: Int?) -> Text {
  worst = picoseconds(@runs[0].size)
  median = picoseconds(@runs[(@runs.size - 1) / 2].size)
  var line = "angle {degrees(@angle)}: worst {worst} ps, median {median} ps"
  if budget is some(most) {
    line.add(", {@count_over(most)} of {@runs.size} over budget")
  }

  line + "\n"
}

// Returns the chosen row, and whether it meets the budget.
fn choice(rows: [Row], budget: Int?) -> (Row, Bool) {
  // These run 0, 1, -1, 2, -2 and so on.
  outward = rows.reversed().sorted_by(row => row.angle.abs())
  var best = outward[0]
  for row in outward {
    if budget is some(most) and row.count_over(most) == 0 { return (row, true) }
    if row.runs[0].size < best.runs[0].size { best = row }
  }

  (best, false)
}

fn expect_single_runs_agree(choices: Choices) {
  Choices { seed, boards, start, gap, tolerance, .. } = choices
  rows = List.filled_by(choices.angles, at => {
    angle = (start + at) * gap
    runs = List.filled_by(boards, index => choices.single_run(angle, index))
    Row { angle, runs: runs.sorted_by(run => -run.size) }
  })

  sizes = rows.flat_map(row => row.runs.map(run => run.size))
  budget = choices.budget.map(((at, nudge)) => max(sizes[Int(at) % sizes.size] + nudge, 0))
  (chosen, is_met) = choice(rows, budget)
  worst = chosen.runs[0]

  var arguments = "--seed {seed} --boards {boards} --tolerance {degrees(tolerance)}"
  arguments.add(
    " --angles {degrees(start * gap)}:{degrees(rows[rows.size - 1].angle)}:{degrees(gap)}"
  )
  var expected = CommandResult { stdout: rows.map(row => row.line(budget)).join("") }
  expected.stdout.add("chosen   angle {degrees(chosen.angle)}, whose worst board is ")
  expected.stdout.add("{worst.arguments}\n{worst.summary}")
  if budget is some(most) {
    arguments.add(" --budget {picoseconds(most)}")
    expected.stdout.add(
      "budget   {picoseconds(most)} ps, {if is_met { "met" } else { "missed" }}\n"
    )
    expected.exit_code = if is_met { 0 } else { 3 }
  }

  expect choices.run("{arguments} -o study.svg") == expected

  // The picture is the named board's, with more after it. The first line has its height.
  _ = choices.run(worst.arguments)
  single = saved_lines("skew.svg")
  expect saved_lines("study.svg")[1..single.size - 1] == single[1..single.size - 1]
}

fn saved_lines(name: Str) -> List<Text> {
  (read_file(name) else panic("there's no {name}")).lines().map(line => Text(line))
}

test "a study says just what single runs of its boards would" (choices: Choices) with scenarios {
  set_time_limit(120s)
  scenarios.run(main.main, autostart: false, () => expect_single_runs_agree(choices))
}
