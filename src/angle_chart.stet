// A chart of a study's worst and median skew by angle.
import markup
import vectors { vec2 }
import ./axis { Axis }
import ./chart { Frame, circle, label, polyline }
import ./log_axis { LogAxis }
import ./study { Study }
import ./summary
import ./units { Angle, Femtoseconds, degrees_text }

// It's apart from the main style sheet, so that it leaves no trace in the other pictures.
const style: Html = embed "angle_style.html"

// More dots than this would run together.
const most_dots = 100

data AngleChart { frame: Frame, angles: Axis, sizes: LogAxis }

pub fn draw(study: Study, frame: Frame) -> Html {
  outcomes = study.outcomes
  worsts = outcomes.map(each => (each.angle, each.worst.size))
  medians = outcomes.map(each => (each.angle, each.median))
  var sizes = (worsts + medians).map(((_, size)) => size)
  if study.plan.budget is some(budget) { sizes.push(budget.units) }

  // The least span keeps the ticks at whole millionths of a degree.
  angles = axis.around(F64(outcomes[0].angle), F64(outcomes[outcomes.size - 1].angle), 1e-5)
  view = AngleChart { frame, angles, sizes: log_axis.holding(sizes) }

  var svg = style
  svg.add(frame.heading("Size of skew by angle, ps (log scale)"))
  svg.add(legend(study, frame))
  svg.add(view.grid())
  svg.add(frame.upright_line("line chosen", angles.fraction(F64(study.chosen.angle))))
  if study.plan.budget is some(budget) {
    svg.add(frame.level_line("line budget", view.sizes.fraction(budget.units)))
  }

  svg.add(view.series("worst", worsts))
  svg.add(view.series("median", medians))
  svg
}

fn AngleChart.grid(self) -> Html {
  var svg = @frame.rectangle("frame")
  for mark in @sizes.marks() {
    svg.add(
      @frame.y_tick(if mark.label == "0" { "zero" } else { "grid" }, mark.fraction, mark.label)
    )
  }

  for tick in @angles.ticks(12) {
    // A long label at the frame's right edge would run off the page. No angle is that far out.
    fraction = @angles.fraction(tick.value)
    if fraction > 0.98 { continue }
    svg.add(@frame.x_tick(fraction, tick.label.without_trailing_zeros()))
  }

  svg.add(@frame.caption("Angle, degrees"))
  svg
}

fn AngleChart.series(self, class: Str, values: [(Angle, Femtoseconds)]) -> Html {
  points = values.map(((angle, size)) => {
    vec2(@frame.x(@angles.fraction(F64(angle))), @frame.y(@sizes.fraction(size)))
  })

  var svg = polyline("line {class}", points)
  if points.size <= most_dots {
    for point in points { svg.add(circle("dot {class}", point, 3)) }
  }

  svg
}

// The lines are named above the frame, where no name can cover another, wherever they lie.
fn legend(study: Study, frame: Frame) -> Html {
  var entries: List<(Str, Text)> = [
    ("worst", "Worst"),
    ("median", "Median"),
    ("chosen", "Chosen, {degrees_text(study.chosen.angle)}°"),
  ]
  if study.plan.budget is some(budget) {
    entries.push(("budget", "Budget, {summary.picoseconds_text(budget.units)}"))
  }

  y = frame.top - 13.0
  var svg: Html = "", x = frame.left + 340.0
  for (class, text) in entries {
    svg.add(polyline("line {class}", [vec2(x, y), vec2(x + 22.0, y)]))
    svg.add(label("note", x + 28.0, y + 4.0, text))
    x += 44.0 + 8.0 * F64(text.char_count())
  }

  svg
}
