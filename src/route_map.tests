import ./laminate { Laminate }
import ./route { Point }
import ./stripline { Stripline }
import ./weave { Cloth, Weave }

test "the route fills the frame with y upward, and its corners bear their distances" {
  points = [
    Point { x: 5, y: 5 },
    Point { x: 25, y: 5 },
    Point { x: 25, y: 14 },
    Point { x: 25, y: 15 },
  ]
  board = Board {
    weave: Weave(Cloth { pitch: 0.5, bundle_width: 0.3, wander: 0 }, 1),
    laminate: Laminate { glass: 6, resin: 3 },
    line: Stripline { width: 0.1, spacing: 0.15, planes: 0.3 },
    route: route.segments(points),
    angle: 10.0,
    step: 0.1,
  }

  frame = Frame { left: 0.0, top: 0.0, width: 400.0, height: 164.0 }
  svg = draw(board, Stretch { from: 24_000_000, to: 26_000_000 }, frame).into_text()
  expect svg.contains("points='100.0,132.0 300.0,132.0 300.0,42.0 300.0,32.0'")
  expect svg.contains("class='ring' cx='300.0' cy='82.0'")
  expect svg.contains("rotate(10)")
  expect svg.contains(">0 mm<") and svg.contains(">20 mm<") and svg.contains(">29 mm<")

  // The last corner is too close to the one before it.
  expect not svg.contains(">30 mm<")
}
