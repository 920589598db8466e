import ./route { Point }
import ./sample_board { board_of, straight }
import ./units { Millimeters }

fn turned_board(points: [Point]) -> Board { board_of(straight, 1, points, angle: 10.0, step: 0.1) }

test "the route fills the frame with y upward, and its corners bear their distances" {
  points = [
    Point { x: 5, y: 5 },
    Point { x: 25, y: 5 },
    Point { x: 25, y: 14 },
    Point { x: 25, y: 15 },
  ]

  frame = Frame { left: 0.0, top: 0.0, width: 400.0, height: 164.0 }
  svg = draw(turned_board(points), Stretch { from: 24_000_000, to: 26_000_000 }, frame).into_text()
  expect svg.contains("points='100.0,132.0 300.0,132.0 300.0,42.0 300.0,32.0'")
  expect svg.contains("class='ring' cx='300.0' cy='82.0'")
  expect svg.contains("rotate(10)")
  expect svg.contains(">0 mm<") and svg.contains(">20 mm<") and svg.contains(">29 mm<")

  // The last corner is too close to the one before it.
  expect not svg.contains(">30 mm<")
}

test "the labels along a serpentine's side stay apart" {
  // The turns are 0.6 mm, or 7.5 pixels, apart.
  var points = List<Point>()
  for turn in 0..40 {
    x = Millimeters.units(turn * 600_000)
    ends = [Point { x, y: 0 }, Point { x, y: 8 }]
    points.extend(if turn % 2 == 0 { ends[..] } else { ends.reversed()[..] })
  }

  frame = Frame { left: 0.0, top: 0.0, width: 400.0, height: 164.0 }
  svg = draw(turned_board(points), Stretch { from: 0, to: 8_000_000 }, frame).into_text()
  top_row = svg.lines().filter(line => line.contains("y='23.0'"))
  lefts = top_row.map(line => line.split('\'').list()[3].to_float() else panic("x is a number"))
  expect lefts.size >= 4
  for at in 1..lefts.size { expect lefts[at] - lefts[at - 1] > 45.0 }
}
