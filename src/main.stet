// Walks the pair that the command line describes, saves its plots and prints its skew.
import cli
import io
import ./board { Board }
import ./figure { Figure }
import ./options { Options }
import ./summary

fn main() -> u8 {
  // Nothing but the command line decides the board, the numbers or the picture.
  claim never uses Clock
  claim never uses Random
  claim never uses Stdin
  claim never uses Env except [cli.read]
  claim never uses files except [io.save_or_print]

  // A skew is only printed once its plots are saved, and it's that of the board that was asked for.
  claim before Console.print(text) {
    io.save_or_print returned _ and any cli.read<Options>(_, _, _, _, _) returned asked {
      any Board.walk(walked, _) returned summed {
        identical(walked, asked.board()) and text == summary.text(summed)
      }
    }
  }

  given = cli.read<Options>("weave-skew") catch e { return cli.report(e) }
  board = given.board()
  var plots = Figure(board)
  totals = board.walk(step => plots.add(step))

  out: Path = if given.out is some(file) { file.path() } else { "skew.svg" }
  io.save_or_print(out, add => add(plots.svg(board))) catch e {
    return io.report(1, "weave-skew: can't save the plots: {e}")
  }

  Console.print(summary.text(totals))
  0
}
