// The SVG file: what it records of a walk, and how it's laid out.
import markup
import vectors { vec2 }
import ./angle_chart
import ./board { Board, Leg, Reading, Step }
import ./chart { Chart, Frame, Series, label }
import ./close_up { CloseUp }
import ./profile { Profile, Stretch }
import ./route
import ./route_map
import ./study { Study }
import ./summary
import ./units { Femtoseconds, Millimeters, degrees_text, millimeters_text }
import ./warning { Warning }

const style: Html = embed "style.html"

const picture_width = 1200
const picture_height = 1210
const left = 64.0
const route_columns = 720
const close_left = 844.0
const close_columns = 328

// An axis spans at least `least_span`.
table Quantity | title: Str              | least_span: F64 {
  ohms         | "Odd-mode impedance, Ω" | 1.0
  delay        | "Delay, ps/mm"          | 0.1
  dk           | "Dielectric constant"   | 0.1
}

fn Quantity.of_reading(self, reading: Reading) -> F64 {
  match self {
    :ohms => reading.ohms
    :delay => F64(reading.timing.slowness) / 1e6
    :dk => F64(reading.dk)
  }
}

// One quantity, for both legs.
type Plot { quantity: Quantity, p: Profile, n: Profile }

fn plots_over(stretch: Stretch, columns: Size) -> List<Plot> {
  empty = Profile(stretch, columns)
  Quantity.all.map(quantity => Plot { quantity, p: empty, n: empty })
}

fn Plot.add(edit self, stretch: Stretch, step: Step) {
  p = @quantity.of_reading(step.p)
  n = @quantity.of_reading(step.n)
  @p.add(stretch, p, p)
  @n.add(stretch, n, n)
}

fn Plot.series(self) -> [Series; 2] {
  [Series { class: "p", profile: @p }, Series { class: "n", profile: @n }]
}

// `plots` cover the whole route, and `close_plots` the part that's in the close-up.
pub type Figure {
  plots: List<Plot>,
  close_up: CloseUp,
  close_plots: List<Plot>,
  skews: Profile,
  skew: Femtoseconds = 0,
}

pub fn Figure.new(board: Board) -> Figure {
  whole = Stretch { from: 0, to: route.total_length(board.route) }
  view = CloseUp(board)
  Figure {
    plots: plots_over(whole, route_columns),
    close_up: view,
    close_plots: plots_over(view.stretch, close_columns),
    skews: Profile(whole, route_columns),
  }
}

// Records the next step of the walk.
pub fn Figure.add(edit self, step: Step) {
  claim never allocates

  stretch = Stretch { from: step.start, to: step.start + step.length }
  for edit plot in @plots { plot.add(stretch, step) }
  for edit plot in @close_plots { plot.add(stretch, step) }
  @skews.add(stretch, F64(@skew) / 1e3, F64(step.skew) / 1e3)
  @skew = step.skew
}

fn row_frame(row: Int) -> Frame {
  Frame { left, top: 376.0 + F64(row) * 205.0, width: F64(route_columns), height: 150.0 }
}

// The top row, which has pictures in place of plots.
const picture_frame = Frame { left, top: 116.0, width: F64(route_columns), height: 215.0 }

// A study of several angles has one more row, across both columns.
const angle_row_height = 400

const angle_frame = Frame {
  left,
  top: 1236.0,
  width: close_left + F64(close_columns) - left,
  height: 320.0,
}

// Returns the frame in the right-hand column of the same row.
fn beside(frame: Frame) -> Frame {
  Frame { ..frame, left: close_left, width: F64(close_columns) }
}

// Draws the figure, once it has every step. In a study, the board is the chosen angle's worst.
pub fn Figure.svg(self, board: Board, warnings: [Warning], studied: Study?) -> Text {
  title = "Glass weave skew: {summary.skew_text(@skew)}"
  var body = header(title, warnings)
  body.add(picture_frame.heading("Route, and the weave's direction"))
  body.add(route_map.draw(board, @close_up.stretch, picture_frame))
  body.add(beside(picture_frame).heading("Close-up of the pair on the glass"))
  body.add(@close_up.draw(board, beside(picture_frame)))

  // A leg meets a bundle once in a pitch along the weave, and once in 1.4 on the diagonal.
  ripple = 2 * board.weave.cloth.pitch.units
  for row, plot in @plots {
    frame = row_frame(row)
    values = chart.value_axis(plot.series(), plot.quantity.least_span)
    body.add(frame.heading(plot.quantity.title))
    body.add(Chart { frame, values }.draw(plot.series(), ripple))
    body.add(beside(frame).heading("{plot.quantity.title} (close-up)"))
    body.add(Chart { frame: beside(frame), values }.draw(@close_plots[row].series(), none))
  }

  body.add(@skew_chart(row_frame(@plots.size)))
  body.add(inputs(board, beside(row_frame(@plots.size))))
  var height = picture_height
  if studied is some(study) {
    body.add(study_facts(study))
    if study.outcomes.size > 1 {
      body.add(angle_chart.draw(study, angle_frame))
      height += angle_row_height
    }
  }

  document: Html = """
    <svg xmlns="http://www.w3.org/2000/svg" viewBox="0 0 {picture_width} {height}">
    <title>{title}</title>
    {style}<rect width="100%" height="100%" fill="white"/>
    {body}</svg>

    """
  document.xml()
}

fn Figure.skew_chart(self, frame: Frame) -> Html {
  series = [Series { class: "skew", profile: @skews }]
  var svg = frame.heading("Skew so far, P minus N, ps")
  svg.add(Chart { frame, values: chart.value_axis(series, 0.02) }.draw(series, none))
  svg.add(frame.caption("Distance along the route, mm"))
  svg
}

fn header(title: Str, warnings: [Warning]) -> Html {
  // There's room for one warning under the legend. A second moves the header up into the margin.
  row_height = 17.0
  top = 42.0 - row_height * F64(max(warnings.size - 1, 0))
  var svg = label("title", left, top, title)
  for index, leg in Leg.all {
    x = left + F64(index) * 130.0
    svg.add(chart.polyline("line {leg.name}", [vec2(x, top + 24.0), vec2(x + 22.0, top + 24.0)]))
    svg.add(label("note", x + 28.0, top + 28.0, leg.label))
  }

  note = "Pale bands hold every step. The lines over them are running means."
  svg.add(label("note", left + 260.0, top + 28.0, note))
  for index, warning in warnings {
    svg.add(warning_label(warning.in_picture(), top + 47.0 + F64(index) * row_height))
  }

  svg
}

// This isn't styled by the style sheet, so that it leaves no trace in the other pictures.
fn warning_label(text: Str, y: F64) -> Html {
  "<text class='warning' style='font-weight: bold; fill: #c00' x='{left}' y='{y}'>{text}</text>\n"
}

fn length_text(length: Millimeters) -> Text { "{millimeters_text(length.units)} mm" }

// Lists the options, so that a saved picture says which board it shows.
fn inputs(board: Board, frame: Frame) -> Html {
  cloth = board.weave.cloth
  var rows: List<(Str, Text)> = [
    ("Weave pitch", length_text(cloth.pitch)),
    ("Bundle width", length_text(cloth.bundle_width)),
    ("Wander", length_text(cloth.wander)),
    ("Glass, resin", "{F64(board.laminate.glass)}, {F64(board.laminate.resin)}"),
  ]

  if board.laminate.overall is some(overall) { rows.push(("Laminate", "{F64(overall)}")) }
  rows += [
    ("Trace width", length_text(board.line.width)),
    ("Trace spacing", length_text(board.line.spacing)),
    ("Between planes", length_text(board.line.planes)),
    ("Angle", "{board.angle}°"),
    ("Step", length_text(board.step)),
    ("Seed", "{board.weave.seed}"),
  ]

  list("Inputs", rows, frame, row_height: 19.0)
}

// Lists what a study tried and found, beside the title.
fn study_facts(study: Study) -> Html {
  var rows: List<(Str, Text)> = [
    ("Chosen angle", "{degrees_text(study.chosen.angle)}°"),
    ("Boards per angle", study.plan.boards.with_commas()),
    ("Tolerance", "±{degrees_text(study.plan.tolerance)}°"),
  ]

  if summary.verdict_text(study) is some(verdict) { rows.push(("Budget", verdict)) }
  frame = beside(Frame { ..picture_frame, top: 26.0, height: 64.0 })
  list("The worst board at the chosen angle", rows, frame, row_height: 15.0)
}

fn list(heading: Str, rows: [(Str, Text)], frame: Frame, row_height: F64) -> Html {
  var svg = frame.heading(heading)
  for index, (name, value) in rows {
    y = frame.top + 14.0 + F64(index) * row_height
    svg.add(label("note", frame.left, y, name))
    svg.add(label("value", frame.left + 130.0, y, value))
  }

  svg
}
