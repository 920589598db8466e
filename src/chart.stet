// Draws profiles as an SVG plot, against the distance along the route.
import markup
import vectors { Vec2, vec2 }
import ./axis { Axis }
import ./profile { Profile }
import ./units { Nanometers }

// A rectangle of the picture, in pixels.
pub data Frame { left: F64, top: F64, width: F64, height: F64 }

// `class` names the series' color in the style sheet.
pub data Series { class: Str, profile: read Profile }

pub fn pixels(value: F64) -> Text { value.to_fixed(1) }

pub fn points_text(points: [Vec2<F64>]) -> Text {
  points.map(point => "{pixels(point.x)},{pixels(point.y)}").join(" ")
}

pub fn label(class: Str, x: F64, y: F64, text: Str) -> Html {
  "<text class='{class}' x='{pixels(x)}' y='{pixels(y)}'>{text}</text>\n"
}

pub fn polyline(class: Str, points: [Vec2<F64>]) -> Html {
  "<polyline class='{class}' points='{points_text(points)}'/>\n"
}

pub fn circle(class: Str, center: Vec2<F64>, radius: Int) -> Html {
  "<circle class='{class}' cx='{pixels(center.x)}' cy='{pixels(center.y)}' r='{radius}'/>\n"
}

pub fn Frame.rectangle(self, class: Str) -> Html {
  "<rect class='{class}' x='{@left}' y='{@top}' width='{@width}' height='{@height}'/>\n"
}

pub fn Frame.heading(self, text: Str) -> Html { label("heading", @left, @top - 9.0, text) }

// A fraction runs from 0 at the frame's left or bottom, to 1 at its right or top.
pub fn Frame.x(self, fraction: F64) -> F64 { @left + fraction * @width }
pub fn Frame.y(self, fraction: F64) -> F64 { @top + (1.0 - fraction) * @height }

pub fn Frame.upright_line(self, class: Str, fraction: F64) -> Html {
  polyline(class, [vec2(@x(fraction), @top), vec2(@x(fraction), @top + @height)])
}

pub fn Frame.level_line(self, class: Str, fraction: F64) -> Html {
  polyline(class, [vec2(@left, @y(fraction)), vec2(@left + @width, @y(fraction))])
}

pub fn Frame.x_tick(self, fraction: F64, text: Str) -> Html {
  var svg = @upright_line("grid", fraction)
  svg.add(label("tick middle", @x(fraction), @top + @height + 15.0, text))
  svg
}

pub fn Frame.y_tick(self, class: Str, fraction: F64, text: Str) -> Html {
  var svg = @level_line(class, fraction)
  svg.add(label("tick end", @left - 6.0, @y(fraction) + 4.0, text))
  svg
}

// Says what the level axis measures.
pub fn Frame.caption(self, text: Str) -> Html {
  label("note middle", @x(0.5), @top + @height + 36.0, text)
}

// Returns an axis that holds every value of these series.
pub fn value_axis(series: [Series], least_span: F64) -> Axis {
  var low = F64.infinity(), high = -F64.infinity()
  for each in series {
    for value in each.profile.lows() { low = min(low, value) }
    for value in each.profile.highs() { high = max(high, value) }
  }

  axis.around(low, high, least_span)
}

pub data Chart { frame: Frame, values: Axis }

// Draws series that cover the same stretch. Each has a pale band for its range, and a line for its
// mean. Given a ripple's period, the line smooths that away.
pub fn Chart.draw(self, series: [Series], ripple: Nanometers?) -> Html {
  stretch = series[0].profile.stretch
  var svg = @grid(Axis { low: F64(stretch.from) / 1e6, high: F64(stretch.to) / 1e6 })
  for each in series {
    outline = @points(each.profile.highs()) + @points(each.profile.lows()).reversed()
    svg.add("<polygon class='band {each.class}' points='{points_text(outline)}'/>\n")
  }

  for each in series {
    values = if ripple is some(period) { each.profile.trend(period) } else { each.profile.means() }
    svg.add(polyline("line {each.class}", @points(values)))
  }

  svg
}

fn Chart.y(self, value: F64) -> F64 { @frame.y(@values.fraction(value)) }

fn Chart.points(self, values: [F64]) -> List<Vec2<F64>> {
  column_width = @frame.width / F64(values.size)
  List.filled_by(
    values.size,
    at => vec2(@frame.left + (F64(at) + 0.5) * column_width, @y(values[at])),
  )
}

fn Chart.grid(self, distances: Axis) -> Html {
  var svg = @frame.rectangle("frame")
  for tick in @values.ticks(6) {
    class = if tick.value == 0.0 { "zero" } else { "grid" }
    svg.add(@frame.y_tick(class, @values.fraction(tick.value), tick.label))
  }

  for tick in distances.ticks(if @frame.width > 500.0 { 12 } else { 6 }) {
    svg.add(@frame.x_tick(distances.fraction(tick.value), tick.label))
  }

  svg
}
