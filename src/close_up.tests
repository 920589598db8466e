import ./route { Point }
import ./sample_board { board_of, straight }
import ./stripline { Stripline }
import ./units { Millimeters }
import ./weave { Cloth }

const frame = Frame { left: 0.0, top: 0.0, width: 400.0, height: 200.0 }

// The route goes 0.1 mm to the right and then `rise` upward.
fn bent_board(seed: u64, rise: Millimeters) -> Board {
  points = [Point { x: 0, y: 0 }, Point { x: 0.1, y: 0 }, Point { x: 0.1, y: rise }]
  board_of(Cloth { ..straight, wander: 0.1 }, seed, points, angle: 7.0, step: 0.1)
}

test "it shows the middle of the longest segment, or all of a short one" {
  expect CloseUp(bent_board(1, 10)).stretch == Stretch { from: 3_100_000, to: 7_100_000 }
  expect CloseUp(bent_board(1, 1)).stretch == Stretch { from: 100_000, to: 1_100_000 }
}

test "the pair is drawn to scale, with P above N" {
  board = bent_board(1, 10)
  svg = CloseUp(board).draw(board, frame).into_text().replace("-0.0,", "0.0,")
  expect svg.contains("class='trace p' stroke-width='10.0' points='0.0,87.5 400.0,87.5'")
  expect svg.contains("class='trace n' stroke-width='10.0' points='0.0,112.5 400.0,112.5'")
}

fn read_pixel(text: Str) -> Vec2<F64> {
  (x, some(y)) = text.cut(',') else panic("{text} has no comma")
  vec2(x.to_float() else panic("x is a number"), y.to_float() else panic("y is a number"))
}

// Returns how many pixels it is from `point` to the nearest of the drawn bundles' centerlines.
fn distance_to_bundle(svg: Str, point: Vec2<F64>) -> F64 {
  var nearest = F64.infinity()
  for line in svg.lines().filter(each => each.contains("class='bundle'")) {
    corners = line.split('\'').list()[5].words().map(word => read_pixel(word))
    for at in 1..corners.size {
      edge = corners[at] - corners[at - 1]

      // An empty edge would make the distance NaN, and then a test would skip every point.
      expect edge.length() > 0.0
      part = ((point - corners[at - 1]).dot(edge) / edge.length_squared()).clamp(0.0, 1.0)
      nearest = min(nearest, (corners[at - 1] + edge * part - point).length())
    }
  }

  nearest
}

test "the walk finds glass just where the picture shows it" {
  board = Board {
    ..bent_board(u64(each(0..3)), 10),
    line: Stripline { width: 0.001, spacing: 0.249, planes: 0.3 },
  }

  svg = CloseUp(board).draw(board, frame).into_text()
  _ = board.walk(step => {
    x = F64(step.start + step.length / 2 - 3_100_000) / 10_000.0
    distance = distance_to_bundle(svg, vec2(x, 87.5))

    // A bundle is 30 pixels wide. A point on its very edge could go either way.
    if 0.0 < x < 400.0 and (distance - 15.0).abs() > 0.5 {
      expect (step.p.dk > 3) == (distance < 15.0)
    }
  })
}

test "the cloth is drawn out to the frame's corners" {
  board = Board {
    ..bent_board(0, 10),
    weave: Weave(straight, u64(each(0..4))),
    angle: each(7.0, 27.0, 63.0),
  }

  svg = CloseUp(board).draw(board, frame).into_text()
  track = board.track(board.route[1])
  for x in [0.0, 20.0, 200.0, 380.0, 400.0] {
    for y in [0.0, 20.0, 180.0, 200.0] {
      // A pixel is 0.01 mm, and the frame's left edge is 3 mm along the segment.
      place = track.start
        + track.direction * (3e6 + x * 1e4)
        + track.direction.perpendicular() * ((100.0 - y) * 1e4)
      distance = distance_to_bundle(svg, vec2(x, y))
      if (distance - 15.0).abs() > 0.5 {
        expect (board.weave.glass_share(place, 0.001) > 0) == (distance < 15.0)
      }
    }
  }
}
