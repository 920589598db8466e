import ./route { Point }
import ./sample_board { board_of, wandering }

fn bent_board(seed: u64) -> Board {
  points = [Point { x: 0, y: 0 }, Point { x: 6, y: 0 }, Point { x: 6, y: 1.2 }]
  board_of(wandering, seed, points, angle: 2.0, step: 0.01)
}

test "each plot shows its own quantity for its own leg" {
  // This route has one step for each column.
  board = bent_board(u64(each(0..3)))
  var figure = Figure(board), steps = List<Step>()
  totals = board.walk(step => {
    figure.add(step)
    steps.push(step)
  })

  expect figure.plots.map(plot => plot.quantity) == [:ohms, :delay, :dk]
  expect figure.plots[0].p.highs() == steps.map(step => step.p.ohms)
  expect figure.plots[0].n.highs() == steps.map(step => step.n.ohms)
  expect figure.plots[2].p.highs() == steps.map(step => F64(step.p.dk))
  expect figure.plots[2].n.highs() == steps.map(step => F64(step.n.dk))

  // The area under a leg's delay plot is its total delay. A column is 0.01 mm, and a ps 1000 fs.
  expect (figure.plots[1].p.means().sum() * 10.0).is_near(F64(totals.p_delay), 0.51)
  expect (figure.plots[1].n.means().sum() * 10.0).is_near(F64(totals.n_delay), 0.51)

  for at, mean in figure.skews.means() {
    before = if at == 0 { 0 } else { steps[at - 1].skew }
    expect mean.is_near(F64(before + steps[at].skew) / 2000.0, 1e-9)
  }
}

test "the close-up's plots hold just the steps in its picture" {
  board = bent_board(u64(each(0..3)))
  var figure = Figure(board), shown = List<F64>()
  _ = board.walk(step => {
    figure.add(step)
    if 1_000_000 <= step.start < 5_000_000 { shown.push(step.n.ohms) }
  })

  mean = figure.close_plots[0].n.means().sum() / F64(close_columns)
  expect mean.is_near(shown.sum() / F64(shown.size), 1e-9)
}
