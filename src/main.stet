// Walks the pair that the command line describes, saves its plots and prints its skew. In a study,
// that's the worst of many boards.
import cli
import io
import ./board { Board }
import ./figure { Figure }
import ./options { Options }
import ./study { Study }
import ./summary

const warning =
  "weave-skew: warning: --step is more than a tenth of --pitch, so this skew may be far off"

// Says whether the plots are saved, and this is the summary of the board that was asked for.
spec fn is_summary_due(text: Str) -> Bool {
  io.save_or_print returned _ and any cli.read<Options>(_, _, _, _, _) returned asked {
    any Board.walk(walked, _) returned summed {
      identical(walked, asked.board()) and text == summary.text(summed)
    }
  }
}

// Says whether the options ask for a step of more than a tenth of the pitch. It's written apart
// from `has_coarse_step`, and reads the options and not the board, so that a slip in either shows.
spec fn is_step_coarse() -> Bool {
  any cli.read<Options>(_, _, _, _, _) returned asked { asked.step.units > asked.pitch.units / 10 }
}

fn main() -> u8 {
  // Nothing but the command line decides the board, the numbers or the picture.
  claim never uses Clock
  claim never uses Random
  claim never uses Stdin
  claim never uses Env except [cli.read]
  claim never uses files except [io.save_or_print, io.is_same_file]

  // A skew is only printed once its plots are saved, and it's that of the board that was asked for.
  claim before Console.print(text) { is_summary_due(text) }
  claim before io.print_error(text) { is_summary_due(text) or text == warning }

  // The warning only follows the summary of a coarse step, and such a summary always gets one.
  claim before io.print_error(text) {
    if text == warning {
      is_step_coarse() and Console.print.calls.size + io.print_error.calls.size == 1
    }
  }

  claim if io.save_or_print returned _ {
    io.print_error(warning).calls.size == if is_step_coarse() { 1 } else { 0 }
  }

  // Besides that, standard output only gets the help or the plots.
  claim never uses Stdout except [cli.read, cli.report, io.save_or_print, Console.print]

  // Nor is there another way to warn. Reports are for a run that gives no skew.
  claim never uses Stderr except [io.print_error]
  claim never uses Log except [cli.report, io.report, io.print_error]
  claim if io.save_or_print returned _ { cli.report never called and io.report never called }

  // Good options always get as far as saving. The command then succeeds just if the plots are
  // saved, and if they are, it prints the summary once.
  claim cli.read<Options> called
  claim if cli.read<Options> returned _ {
    io.save_or_print.calls.size == 1 and (result == 0) == (io.save_or_print returned _)
  }

  claim if io.save_or_print returned _ {
    Console.print.calls.size + io.print_error.calls.size - io.print_error(warning).calls.size == 1
  }

  given = cli.read<Options>("weave-skew") catch e { return cli.report(e) }
  design = given.board()
  studied = given.plan().map(plan => Study(design, plan))
  board = if studied is some(found) { found.chosen.worst_board.board(design) } else { design }
  var plots = Figure(board)
  totals = board.walk(step => plots.add(step))

  out: Path = if given.out is some(file) { file.path() } else { "skew.svg" }

  // This is asked first, since saving replaces the file. If the path is bad, saving says so.
  plots_take_stdout = io.is_same_file(out, "/dev/stdout") catch _ { false }
  io.save_or_print(out, add => add(plots.svg(board, studied))) catch e {
    return io.report(1, "weave-skew: can't save the plots: {e}")
  }

  printed = if studied is some(found) {
    summary.study_text(found, totals)
  } else {
    summary.text(totals)
  }

  if plots_take_stdout { io.print_error(printed) } else { Console.print(printed) }
  if board.has_coarse_step() { io.print_error(warning) }
  if studied is some(found) and found.misses_budget() { 3 } else { 0 }
}
