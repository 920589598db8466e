// A map of the route as it was given, with y upward, over a grid that shows the weave's direction.
import markup
import vectors { Vec2, vec2 }
import ./board { Board }
import ./chart { Frame, circle, label }
import ./profile { Stretch }
import ./route { Segment }
import ./units { Nanometers, millimeters_text }

const margin = 32.0

// The room that a label takes, in pixels. Its height leaves space for a corner's dot.
const character_width = 7.0
const label_gap = 8.0
const label_height = 19.0

// `scale` is in pixels per nanometer.
data View { frame: Frame, center: Vec2<F64>, scale: F64 }

fn View.fitting(segments: [Segment], frame: Frame) -> View {
  var low = segments[0].from.position(), high = low
  for segment in segments {
    low = low.min(segment.to.position())
    high = high.max(segment.to.position())
  }

  size = high - low
  nanometers_per_pixel =
    max(size.x / (frame.width - 2.0 * margin), size.y / (frame.height - 2.0 * margin))
  View { frame, center: (low + high) / 2.0, scale: 1.0 / nanometers_per_pixel }
}

fn View.place(self, point: Vec2<F64>) -> Vec2<F64> {
  offset = (point - @center) * @scale
  vec2(@frame.left + @frame.width / 2.0 + offset.x, @frame.top + @frame.height / 2.0 - offset.y)
}

// Draws the route, with a ring around the middle of `marked`, and the distance to each corner that
// has room for it.
pub fn draw(board: Board, marked: Stretch, frame: Frame) -> Html {
  view = View.fitting(board.route, frame)
  start = view.place(board.route[0].from.position())
  corners = [start] + board.route.map(segment => view.place(segment.to.position()))
  var svg = weave_grid(board.angle, frame)
  svg.add(chart.polyline("line route", corners))

  spot = view.place(position_at(board.route, (marked.from + marked.to) / 2))
  caption = Label { place: spot + vec2(0.0, 21.0), text: "close-up" }
  svg.add(circle("ring", spot, 8))
  svg.add(caption.draw())

  var labels: List<Label> = [caption], distance = 0
  for at, corner in corners {
    if at > 0 { distance += board.route[at - 1].length }
    next = Label { place: corner - vec2(0.0, 9.0), text: distance_text(distance) }
    if labels.any(earlier => earlier.overlaps(next)) { continue }
    svg.add(circle("corner", corner, 3))
    svg.add(next.draw())
    labels.push(next)
  }

  svg
}

// Returns the place that's this far along the route.
fn position_at(segments: [Segment], distance: Nanometers) -> Vec2<F64> {
  var left = distance
  for segment in segments {
    if left < segment.length {
      return segment.from.position().mix(segment.to.position(), F64(left) / F64(segment.length))
    }

    left -= segment.length
  }

  panic("the distance is on the route")
}

// The route turns counterclockwise on the weave, so the weave turns clockwise on the map.
fn weave_grid(angle: F64, frame: Frame) -> Html {
  """
    <pattern id='weave' width='18' height='18' patternUnits='userSpaceOnUse' patternTransform='rotate({angle.floor_mod(360.0)})'>
    <path class='bundle' opacity='0.5' d='M0 9H18M9 0V18'/>
    </pattern>
    <g fill='url(#weave)'>{frame.rectangle("")}</g>
    {frame.rectangle("frame")}
    """
}

fn distance_text(distance: Nanometers) -> Text {
  hundredths = (distance + 5000) / 10_000
  "{millimeters_text(hundredths * 10_000)} mm"
}

// `place` is the middle of the text's baseline.
data Label { place: Vec2<F64>, text: Text }

fn Label.draw(self) -> Html { label("tick middle halo", @place.x, @place.y, @text) }

fn Label.overlaps(self, other: Label) -> Bool {
  reach = F64(@text.size + other.text.size) * character_width / 2.0 + label_gap
  (@place.x - other.place.x).abs() < reach and (@place.y - other.place.y).abs() < label_height
}
