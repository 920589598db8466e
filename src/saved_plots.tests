// These tests run the real main, and compare the picture that it saves with the model.
import vectors { Vec2, vec2 }
import server/scenarios { run_command }
import ./model { Choices, Design, Hundredths, Piece, Tenths, Values }
import ./picture { Column, Curve, Panel, Picture }
import ./tool { saved_svg, with_tool }

fn saved_picture(design: Design) -> Picture {
  expect run_command(design.command_line()).exit_code == 0
  Picture(saved_svg())
}

// Part of the route, in nanometers, over which a quantity goes in a straight line.
data Ramp { from: Int, to: Int, first: F64, last: F64 }

// Returns the range and the mean of the ramps in each of `count` equal parts of `from..to`.
fn columns_of(ramps: [Ramp], from: Int, to: Int, count: Int) -> List<Column> {
  List.filled_by(count, at => {
    // Distances are multiplied by `count`, so that the edges are exact.
    left = from * count + at * (to - from)
    right = left + to - from
    var column = Column { low: F64.infinity(), high: -F64.infinity(), line: 0.0 }
    for ramp in ramps[ramps.partition_point(each => each.to * count <= left)..] {
      if ramp.from * count >= right { break }
      ends = [max(left, ramp.from * count), min(right, ramp.to * count)]
      for end in ends {
        part = F64(end - ramp.from * count) / F64((ramp.to - ramp.from) * count)
        value = ramp.first + (ramp.last - ramp.first) * part
        column.low = min(column.low, value)
        column.high = max(column.high, value)
        column.line += value / 2.0 * F64(ends[1] - ends[0]) / F64(to - from)
      }
    }

    column
  })
}

// Makes the columns' line a running mean, whose weights fall to 0 over `reach` columns.
fn smoothed(columns: [Column], reach: F64) -> List<Column> {
  List.filled_by(columns.size, center => {
    var sum = 0.0, weights = 0.0
    for at, column in columns {
      weight = 1.0 - F64((at - center).abs()) / reach
      if weight <= 0.0 { continue }
      sum += weight * column.line
      weights += weight
    }

    Column { ..columns[center], line: sum / weights }
  })
}

// Points and ticks are drawn to a tenth of a pixel, so a value can be read to a quarter of one.
fn expect_curve(curve: Curve, expected: [Column], rounding: F64 = 0.0) {
  tolerance = curve.per_pixel / 4.0 + rounding
  for at, column in curve.columns {
    expect column.low.is_near(expected[at].low, tolerance)
    expect column.high.is_near(expected[at].high, tolerance)
    expect column.line.is_near(expected[at].line, tolerance)
  }
}

// Expects the level axis to run from `from` to `to`, and to be labeled in millimeters.
fn expect_distances(panel: Panel, from: Int, to: Int) {
  frame = panel.one("frame")
  for tick in panel.ticks(is_upright: false) {
    part = (tick.value * 1e6 - F64(from)) / F64(to - from)
    expect tick.pixel.is_near(frame.number("x") + part * frame.number("width"), 0.06)
  }
}

fn expect_legs(picture: Picture, design: Design, heading: Str, quantity: fn(Values) -> F64) {
  pieces = design.pieces()
  length = pieces[pieces.size - 1].to
  (from, to) = design.close_up()
  whole = picture.panel(heading)
  close = picture.panel("{heading} (close-up)")
  expect_distances(whole, 0, length)
  expect_distances(close, from, to)
  for legend in ["P, left leg", "N, right leg"] {
    ramps = pieces.map(piece => {
      value = quantity(if legend.starts_with("P") { piece.p } else { piece.n })
      Ramp { from: piece.from, to: piece.to, first: value, last: value }
    })

    // The whole route's line is a running mean, which reaches two pitches or three columns.
    curve = whole.curve(picture.legend_color(legend))
    count = curve.columns.size
    reach = max(F64(2000 * design.pitch * count) / F64(length), 3.0)
    expect_curve(curve, smoothed(columns_of(ramps, 0, length, count), reach))

    close_curve = close.curve(picture.legend_color(legend))
    expect_curve(close_curve, columns_of(ramps, from, to, close_curve.columns.size))
  }
}

fn expect_skew(picture: Picture, design: Design) {
  var ramps = List<Ramp>(), skew = 0.0
  for piece in design.pieces() {
    first = skew
    skew += (piece.p.delay - piece.n.delay) * piece.millimeters()
    ramps.push(Ramp { from: piece.from, to: piece.to, first, last: skew })
  }

  length = ramps[ramps.size - 1].to
  panel = picture.panel("Skew so far, P minus N, ps")
  expect_distances(panel, 0, length)

  // The distances' caption is under this plot, which is the lowest.
  frame = panel.one("frame")
  caption = panel.one("note middle")
  expect caption.text() == "Distance along the route, mm"
  expect caption.number("x") == frame.number("x") + frame.number("width") / 2.0
  expect frame.number("y") + frame.number("height") < caption.number("y") < picture.size.y

  curve = panel.curve(panel.one("line").color else panic("the skew has no color"))
  expected = columns_of(ramps, 0, length, curve.columns.size)
  expect_curve(curve, expected, rounding: 2.0 * design.delay_rounding(length))
}

fn expect_model_plots(design: Design) {
  picture = saved_picture(design)
  expect_legs(picture, design, "Odd-mode impedance, Ω", values => values.ohms)
  expect_legs(picture, design, "Delay, ps/mm", values => values.delay)
  expect_legs(picture, design, "Dielectric constant", values => values.dk)
  expect_skew(picture, design)
}

test "each plot of README's example shows what its heading, legend and axes say" with scenarios {
  with_tool(() => expect_model_plots(model.readme_design()))
}

test "so does each plot of any design" (choices: Choices) with scenarios {
  with_tool(() => expect_model_plots(choices.design()))
}

test "so does each plot with a laminate's constant" (choices: Choices, part: Hundredths)
    with scenarios {
  with_tool(() => expect_model_plots(choices.design().with_laminate(part)))
}

test "the close-up's traces have their legs' colors, sizes and sides" (choices: Choices)
    with scenarios {
  with_tool(() => {
    design = choices.design()
    picture = saved_picture(design)
    panel = picture.panel("Close-up of the pair on the glass")
    frame = panel.one("frame")
    (from, to) = design.close_up()
    pixels_per_micron = frame.number("width") / F64(design.close_up_width())
    length = F64(to - from) / 1000.0 * pixels_per_micron
    offset = F64(design.width + design.spacing) / 2.0 * pixels_per_micron

    // The signal goes from left to right, so its left leg is the upper one.
    for (legend, down) in [("P, left leg", -offset), ("N, right leg", offset)] {
      trace = panel.one("trace", picture.legend_color(legend))
      ends = trace.points()
      expect ends[0].x.is_near((frame.number("width") - length) / 2.0, 0.06)
      expect ends[1].x.is_near((frame.number("width") + length) / 2.0, 0.06)
      expect ends.all(end => end.y.is_near(frame.number("height") / 2.0 + down, 0.06))
      expect trace.number("stroke-width").is_near(F64(design.width) * pixels_per_micron, 0.06)
    }

    // Bundles that are under two pixels apart are drawn as a tint.
    pitch = F64(design.pitch) * pixels_per_micron
    expect if panel.all("bundle").is_empty() { pitch < 2.001 } else { pitch > 1.999 }
    thickness = F64(design.bundle_width) * pixels_per_micron
    expect panel.all("bundle").all(each => each.number("stroke-width").is_near(thickness, 0.06))
  })
}

test "cloth that's too fine to draw is a tint" with scenarios {
  with_tool(() => {
    design = Design { ..model.readme_design(), spacing: 30_000, step: 1000 }
    panel = saved_picture(design).panel("Close-up of the pair on the glass")
    expect panel.all("bundle").is_empty() and panel.all("fine-cloth").size == 1
  })
}

test "the map rings the place that the close-up shows" with scenarios {
  with_tool(() => {
    points = [(0, 0), (1000, 0), (1000, 9000), (3000, 9000)]
    picture = saved_picture(Design { ..model.readme_design(), points })
    map = picture.panel("Route, and the weave&#39;s direction")
    corners = map.one("line route").points()
    middle = (corners[1] + corners[2]) / 2.0
    expect map.one("ring").number("cx").is_near(middle.x, 0.11)
    expect map.one("ring").number("cy").is_near(middle.y, 0.11)
  })
}

test "no panel covers another, or leaves the page" with scenarios {
  with_tool(() => {
    picture = saved_picture(Design { ..model.readme_design(), step: 1000 })
    var boxes = List<(Vec2<F64>, Vec2<F64>)>()
    for panel in picture.panels.filter(each => not each.all("frame").is_empty()) {
      frame = panel.one("frame")
      low = vec2(frame.number("x"), frame.number("y"))
      high = low + vec2(frame.number("width"), frame.number("height"))
      expect low.x > 0.0 and low.y > 0.0 and high.x < picture.size.x and high.y < picture.size.y
      expect boxes.all(
        ((from, to)) => high.x < from.x or to.x < low.x or high.y < from.y or to.y < low.y
      )

      // A heading is just above its own frame.
      expect panel.heading.number("x") == low.x and 0.0 < low.y - panel.heading.number("y") < 20.0
      boxes.push((low, high))
    }

    expect boxes.size == 9
  })
}

test "the map holds any route, with each label at its place" (choices: Choices, is_wide: Bool)
    with scenarios {
  with_tool(() => {
    var design = choices.design()
    if is_wide { design.points.push((30_000, 0)) }
    map = saved_picture(design).panel("Route, and the weave&#39;s direction")
    frame = map.one("frame")
    for corner in map.one("line route").points() {
      expect 0.0 < corner.x - frame.number("x") < frame.number("width")
      expect 0.0 < corner.y - frame.number("y") < frame.number("height")
    }

    // A label follows the dot or the ring that it names.
    for at, label in map.shapes {
      if label.kind != "tick middle halo" { continue }
      mark = map.shapes[at - 1]
      expect label.number("x") == mark.number("cx")
      expect label.number("y").is_near(mark.number("cy"), 25.0)
    }
  })
}

type ManyCorners = List<(Tenths, Tenths)> where it.size <= 40

// The longest routes have the longest labels.
type ScalePower = Int where 1 <= it <= 5

test "no text covers another, whatever the route" (corners: ManyCorners, power: ScalePower)
    with scenarios {
  with_tool(() => {
    scale = (10).pow(power)
    points = (corners + [(0, 0), (1, 0)]).map(((x, y)) => (x * scale, y * scale))
    picture = saved_picture(Design { ..model.readme_design(), points, step: 10 * scale })
    picture.expect_texts_apart()
  })
}

test "the legend reads from left to right, and each input is beside its name" with scenarios {
  with_tool(() => {
    picture = saved_picture(Design { ..model.readme_design(), step: 1000 })
    var lefts = List<F64>()
    for shape in picture.panels[0].shapes.filter(each => each.kind != "warning") {
      lefts.append(
        if shape.kind == "line" { shape.points().map(end => end.x) } else { [shape.number("x")] }
      )
    }

    expect lefts.size == 7 and lefts[0] > 0.0
    for at in 1..lefts.size { expect lefts[at] > lefts[at - 1] + 5.0 }

    expect picture.rows("Inputs") == [
      "Weave pitch: 0.42 mm",
      "Bundle width: 0.25 mm",
      "Wander: 0.042 mm",
      "Glass, resin: 6.1, 3",
      "Trace width: 0.1 mm",
      "Trace spacing: 0.12 mm",
      "Between planes: 0.3 mm",
      "Angle: 1°",
      "Step: 1 mm",
      "Seed: 1",
    ]
  })
}
