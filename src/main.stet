// Walks the pair that the command line describes, saves its plots and prints its skew.
import cli
import io
import ./figure { Figure }
import ./options { Options }
import ./summary

fn main() -> u8 {
  given = cli.read<Options>("weave-skew") catch e { return cli.report(e) }
  board = given.board()
  var plots = Figure(board)
  totals = board.walk(step => plots.add(step))

  out: Path = if given.out is some(file) { file.path() } else { "skew.svg" }
  io.save_or_print(out, add => add(plots.svg(board))) catch e {
    return io.report(1, "weave-skew: can't save the plots: {e}")
  }

  Console.print(summary.text(totals))
  0
}
