// A map of the route as it was given, with y upward, over a grid that shows the weave's direction.
import markup
import vectors { Vec2, vec2 }
import ./board { Board }
import ./chart { Frame, label, pixels }
import ./profile { Stretch }
import ./route { Segment }
import ./units { Nanometers, millimeters_text }

const margin = 32.0

// A corner that's within this many pixels of the last labeled one gets no label.
const label_room = 60.0

// `scale` is in pixels per nanometer.
data View { frame: Frame, center: Vec2<F64>, scale: F64 }

fn View.fitting(segments: [Segment], frame: Frame) -> View {
  var low = segments[0].from.position(), high = low
  for segment in segments {
    low = low.min(segment.to.position())
    high = high.max(segment.to.position())
  }

  size = high - low
  nanometers_per_pixel =
    max(size.x / (frame.width - 2.0 * margin), size.y / (frame.height - 2.0 * margin))
  View { frame, center: (low + high) / 2.0, scale: 1.0 / nanometers_per_pixel }
}

fn View.place(self, point: Vec2<F64>) -> Vec2<F64> {
  offset = (point - @center) * @scale
  vec2(@frame.left + @frame.width / 2.0 + offset.x, @frame.top + @frame.height / 2.0 - offset.y)
}

// Draws the route, with the distance to each corner, and a ring around the middle of `marked`.
pub fn draw(board: Board, marked: Stretch, frame: Frame) -> Html {
  view = View.fitting(board.route, frame)
  start = view.place(board.route[0].from.position())
  ends = board.route.map(segment => view.place(segment.to.position()))
  var svg = weave_grid(board.angle, frame)
  svg.add(chart.polyline("line route", [start] + ends))
  svg.add(corner(start, 0))

  middle = (marked.from + marked.to) / 2
  var distance = 0, labeled = start
  for at, segment in board.route {
    if distance <= middle < distance + segment.length {
      part = F64(middle - distance) / F64(segment.length)
      spot = view.place(segment.from.position().mix(segment.to.position(), part))
      svg.add(circle("ring", spot, 8))
      svg.add(label("tick middle halo", spot.x, spot.y + 21.0, "close-up"))
    }

    distance += segment.length
    if (ends[at] - labeled).length() >= label_room {
      svg.add(corner(ends[at], distance))
      labeled = ends[at]
    }
  }

  svg
}

// The route turns counterclockwise on the weave, so the weave turns clockwise on the map.
fn weave_grid(angle: F64, frame: Frame) -> Html {
  """
    <pattern id='weave' width='18' height='18' patternUnits='userSpaceOnUse' patternTransform='rotate({angle.floor_mod(360.0)})'>
    <path class='bundle' opacity='0.5' d='M0 9H18M9 0V18'/>
    </pattern>
    <g fill='url(#weave)'>{frame.rectangle("")}</g>
    {frame.rectangle("frame")}
    """
}

fn circle(class: Str, center: Vec2<F64>, radius: Int) -> Html {
  "<circle class='{class}' cx='{pixels(center.x)}' cy='{pixels(center.y)}' r='{radius}'/>\n"
}

fn corner(place: Vec2<F64>, distance: Nanometers) -> Html {
  hundredths = (distance + 5000) / 10_000
  text =
    label("tick middle halo", place.x, place.y - 9.0, "{millimeters_text(hundredths * 10_000)} mm")
  "{circle("corner", place, 3)}{text}"
}
