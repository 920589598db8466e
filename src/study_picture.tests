// These tests run studies through the real main, and read the picture that it saves.
import server/scenarios
import ./picture { Panel, Picture, Shape, Tick }
import ./tool { run, saved_svg, with_tool }

// `lines` are the summary's.
data Run { lines: List<Text>, picture: Picture }

// Runs a study, and expects each text to be on the page and clear of the others.
fn run_study(arguments: Str) -> Run {
  result = run(arguments)
  expect result.exit_code == if result.stdout.ends_with("missed\n") { 3 } else { 0 }

  picture = Picture(saved_svg())
  picture.expect_texts_apart()
  for text in picture.texts() {
    (low, high) = text.text_box()
    expect 0.0 < low.x and 0.0 < low.y and high.x < picture.size.x and high.y < picture.size.y
  }

  Run { lines: result.stdout.lines().map(line => Text(line)), picture }
}

fn facts_of(arguments: Str) -> List<Text> {
  run_study(arguments).picture.rows("The worst board at the chosen angle")
}

test "the picture gives the chosen angle, the boards, the tolerance and any verdict"
    with scenarios {
  with_tool(() => {
    study = "--wander 0 --boards 7 --angles -0.5:2:1 --tolerance 0.5 0,0 50,0"
    facts: List<Text> = ["Chosen angle: 1.5°", "Boards per angle: 7", "Tolerance: ±0.5°"]
    expect facts_of(study) == facts
    expect facts_of("{study} --budget 3") == facts + ["Budget: 3.000 ps, missed"]
    expect facts_of("{study} --budget 5") == facts + ["Budget: 5.000 ps, met"]
  })
}

test "the longest facts fit, beside the warning" with scenarios {
  with_tool(() => {
    degrees = "--angle -359.999999 --tolerance 359.999999"
    expect facts_of("{degrees} --boards 10000 --budget 9223372036854775.807 --step 1 0,0 1,0") == [
      "Chosen angle: -359.999999°",
      "Boards per angle: 10,000",
      "Tolerance: ±359.999999°",
      "Budget: 9223372036854775.807 ps, met",
    ]
  })
}

const chart_heading = "Size of skew by angle, ps (log scale)"

// Returns the line in the chart that the legend gives these words.
fn Panel.line_named(self, words: Str) -> Shape? {
  at = try @shapes.find_where(shape => shape.kind == "note" and shape.text() == words)
  [_, line] = @all("line").filter(each => each.color == @shapes[at - 1].color)
    else panic("{words} should have a sample and a line")
  line
}

// Returns where a number is on an axis, going by its first and last ticks.
fn pixel_of(value: F64, ticks: [Tick]) -> F64 {
  (first, last) = (ticks[0], ticks[ticks.size - 1])
  first.pixel + (last.pixel - first.pixel) * (value - first.value) / (last.value - first.value)
}

fn Panel.x_of(self, degrees: F64) -> F64 { pixel_of(degrees, @ticks(is_upright: false)) }

fn Panel.y_of(self, picoseconds: F64) -> F64 {
  ticks = @ticks(is_upright: true)
  if picoseconds == 0.0 {
    expect ticks[0].value == 0.0 and ticks[0].pixel > ticks[1].pixel + 20.0
    return ticks[0].pixel
  }

  above_zero = ticks.filter(tick => tick.value > 0.0)
  pixel_of(picoseconds.ln(), above_zero.map(tick => Tick { ..tick, value: tick.value.ln() }))
}

// Returns the number that's this word of a line of the summary.
fn number_in(line: Str, word: Int) -> F64 {
  line.words().list()[word].trim_chars(ascii_set(":,")).to_float() else panic("no number in {line}")
}

// Expects the chart to show, by its legend and axes, what the summary says.
fn expect_chart(arguments: Str) -> Panel {
  Run { lines, picture } = run_study(arguments)
  panel = picture.panel(chart_heading)
  frame = panel.one("frame")
  expect picture.panel("Inputs").shapes.all(input => input.number("y") < frame.number("y"))
  for tick in panel.ticks(is_upright: true) {
    expect tick.pixel.is_near(panel.y_of(tick.value), 0.15)
  }

  for point in panel.all("line").flat_map(line => line.points()) {
    // Only the legend is above the frame.
    if point.y < frame.number("y") and point.y == panel.shapes[0].points()[0].y { continue }
    expect 0.0 <= point.x - frame.number("x") <= frame.number("width")
    expect 0.0 <= point.y - frame.number("y") <= frame.number("height")
  }

  rows = lines.filter(line => line.starts_with("angle "))
  for (name, word) in [("Worst", 3), ("Median", 6)] {
    points = (panel.line_named(name) else panic("there's no {name}")).points()
    expect points.size == rows.size
    for at, row in rows {
      expect points[at].x.is_near(panel.x_of(number_in(row, 1)), 0.25)
      expect points[at].y.is_near(panel.y_of(number_in(row, word)), 0.25)
    }
  }

  choice = lines[rows.size]
  angle = choice.words().list()[2].trim_suffix(",")
  chosen = panel.line_named("Chosen, {angle}°") else panic("the choice isn't marked")
  expect chosen.points().all(end => end.x.is_near(panel.x_of(number_in(choice, 2)), 0.25))

  last = lines[lines.size - 1]
  if last.starts_with("budget") {
    budget = panel.line_named("Budget, {last.words().list()[1]} ps") else panic("no budget")
    expect budget.points().all(end => end.y.is_near(panel.y_of(number_in(last, 1)), 0.25))
  } else {
    expect panel.all("line").size == 6
  }

  panel
}

test "the chart tells 0.5 ps from 1 ps beside 170 ps" with scenarios {
  with_tool(() => {
    budget = each("", "--budget 5", "--budget 0", "--budget 1000000")
    panel = expect_chart("--wander 0 --boards 10 --angles 0:10:2 {budget} 0,0 150,0")
    expect panel.y_of(170.0) >= panel.one("frame").number("y")
    expect panel.y_of(0.5) - panel.y_of(1.0) > 10.0
  })
}

test "the chart holds skews of 0, the closest angles, the most angles and the largest budget"
    with scenarios {
  with_tool(() => {
    _ = expect_chart(
      each(
        "--glass 3 --angles -1:1:1 0,0 1,0",
        "--glass 3.01 --boards 3 --angles -90:90:10 --budget 0 0,0 1,0",
        "--angles -360:-359.999999:0.000001 0,0 1,0",
        "--angles -359.999999:-359.99999:0.000001 --budget 9223372036854775.807 0,0 1,0",
        "--glass 3.01 --angles -360:360:0.720001 --budget 9223372036854775.807 --step 1 0,0 1,0",
      )
    )
  })
}

test "a long label at the end of the chart stays on the page" with scenarios {
  with_tool(() => {
    _ = expect_chart("--boards 3 --angles -10.48569:-10.485639:0.000001 0,0 0.2,0")
  })
}

test "a tick on the bottom of a plot's frame covers nothing" with scenarios {
  with_tool(() => {
    _ = expect_chart("--boards 3 --angles -54.163686:-54.163685:0.000001 0,0 0.2,0")
  })
}

type Start = Int where -360_000_000 <= it <= 0
type Digits = Int where 0 <= it <= 6
type Gaps = Int where 1 <= it <= 360

test "the chart shows any sweep" (start: Start, digits: Digits, gaps: Gaps, budget: u32?)
    with scenarios {
  with_tool(() => {
    gap = (10).pow(digits)
    range = [start, start + gaps * gap, gap].map(units => "{units}e-6").join(":")
    limit = if budget is some(femtoseconds) { "--budget {femtoseconds}e-3" } else { "" }
    _ = expect_chart("--boards 3 --angles {range} {limit} 0,0 0.2,0")
  })
}

test "one angle has no chart" with scenarios {
  with_tool(() => {
    picture = run_study("--boards 3 --angles 1:1.5:1 0,0 1,0").picture
    expect picture.panels.all(panel => panel.heading.text() != chart_heading)
  })
}
