// A picture of the pair on the cloth, at the middle of the route's longest segment.
import markup
import vectors { Vec2, vec2 }
import ./board { Board, Leg, Track }
import ./chart { Frame, pixels, points_text }
import ./profile { Stretch }
import ./route
import ./units { Nanometers }
import ./weave { Thread, Weave }

const pitches_shown = 8

// Bundles that are closer together than this many pixels are drawn as a tint.
const finest_pitch = 2.0

// The picture is `width` across, and the pair runs through it from left to right. `stretch` is the
// part of the route that it shows, and starts at `start` along the track.
pub type CloseUp {
  pub readonly stretch: Stretch,
  track: Track,
  start: Nanometers,
  width: Nanometers,
}

pub fn CloseUp.new(board: Board) -> CloseUp {
  index = board.route.find_max_by(each => each.length) else panic("a route has a segment")
  segment = board.route[index]
  pair_width = 2 * board.line.width.units + board.line.spacing.units
  width = max(pitches_shown * board.weave.cloth.pitch.units, 3 * pair_width)
  length = min(width, segment.length)
  start = (segment.length - length) / 2
  from = route.total_length(board.route[..index]) + start
  CloseUp {
    stretch: Stretch { from, to: from + length },
    track: board.track(segment),
    start,
    width,
  }
}

// Maps the cloth to a frame's own pixels. `scale` is in pixels per nanometer.
data View { frame: Frame, center: Vec2<F64>, direction: Vec2<F64>, scale: F64 }

fn View.place(self, point: Vec2<F64>) -> Vec2<F64> {
  offset = (point - @center) * @scale
  vec2(@frame.width / 2.0 + @direction.dot(offset), @frame.height / 2.0 - @direction.cross(offset))
}

pub fn CloseUp.draw(self, board: Board, frame: Frame) -> Html {
  from = F64(@start)
  to = from + F64(@stretch.to - @stretch.from)
  view = View {
    frame,
    center: @track.start + @track.direction * ((from + to) / 2.0),
    direction: @track.direction,
    scale: frame.width / F64(@width),
  }

  var shapes = cloth(board.weave, view)
  thickness = max(F64(board.line.width.units) * view.scale, 1.0)
  for leg in Leg.all {
    ends = [view.place(@track.position(leg, from)), view.place(@track.position(leg, to))]
    shapes.add(stroke("trace {leg.name}", thickness, ends))
  }

  // An inner svg element clips its shapes to the frame.
  """
    <svg x='{frame.left}' y='{frame.top}' width='{frame.width}' height='{frame.height}'>
    {shapes}</svg>
    {frame.rectangle("frame")}
    """
}

fn cloth(weave: Weave, view: View) -> Html {
  background = Frame { ..view.frame, left: 0.0, top: 0.0 }
  var shapes = background.rectangle("resin")
  if F64(weave.cloth.pitch.units) * view.scale < finest_pitch {
    shapes.add(background.rectangle("fine-cloth"))
    return shapes
  }

  radius = view.frame.width.hypot(view.frame.height) / 2.0 / view.scale
  thickness = F64(weave.cloth.bundle_width.units) * view.scale
  for thread in Thread.all {
    middle = thread.along_and_across(view.center)
    (first, last) = weave.bundles_near(thread, middle.y, radius)
    for bundle in first..=last {
      points = List.filled_by(17, at => {
        along = middle.x + (F64(at) / 8.0 - 1.0) * radius
        view.place(thread.along_and_across(vec2(along, weave.centerline(thread, bundle, along))))
      })

      shapes.add(stroke("bundle", thickness, points))
    }
  }

  shapes
}

fn stroke(class: Str, thickness: F64, points: [Vec2<F64>]) -> Html {
  "<polyline class='{class}' stroke-width='{pixels(thickness)}' points='{points_text(points)}'/>\n"
}
