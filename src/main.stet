// Walks the pair that the command line describes, saves its plots and prints its skew. In a study,
// that's the worst of many boards.
import cli
import io
import system { Stdout }
import ./board { Board }
import ./destination
import ./figure { Figure }
import ./options { Options }
import ./study { Study }
import ./summary
import ./totals { Totals, same_steps_give_same_skew }

const step_warning =
  "weave-skew: warning: --step is more than a tenth of --pitch, so this skew may be far off"

const glass_warning = "weave-skew: warning: --laminate asks for more glass than these bundles hold, so this skew may be too low"

// Says whether the plots are saved, and this is the summary of the board that was asked for. In a
// study, that's the chosen angle's worst board.
spec fn is_summary_due(text: Str) -> Bool {
  io.save_or_print returned _ and any cli.read<Options>(_, _, _, _, _) returned asked {
    any plot_walk(walked, _) returned summed {
      if asked.plan() is some(plan) {
        any Study.new(design, tried) returned found {
          identical(design, asked.board())
            and identical(tried, plan)
            and identical(walked, found.chosen.worst.board(design))
            and text == summary.study_text(found, summed)
        }
      } else {
        identical(walked, asked.board()) and text == summary.text(summed)
      }
    }
  }
}

spec fn is_budget_missed() -> Bool {
  any Study.new(_, _) returned found { found.misses_budget() }
}

// Says whether the options ask for a step of more than a tenth of the pitch. It's written apart
// from `has_coarse_step`, and reads the options and not the board, so that a slip in either shows.
spec fn is_step_coarse() -> Bool {
  any cli.read<Options>(_, _, _, _, _) returned asked { asked.step.units > asked.pitch.units / 10 }
}

// Says whether the board that's summarized has a step with glass left out.
spec fn is_glass_lost() -> Bool {
  any plot_walk(_, _) returned summed { summed.loses_glass }
}

// A study walks its other boards in parallel, where claims can't follow, so main's name this walk.
fn plot_walk(board: Board, edit plots: Figure) -> Totals {
  claim any Board.walk(walked, _) returned summed {
    identical(walked, board) and identical(summed, result)
  }

  // Plotting a board doesn't change its skew, so a study's is the same as a single run's.
  claim if board.totals() returns unplotted { result.skew == unplotted.skew }

  plotted = board.walk(step => plots.add(step))
  proof if board.totals() returns unplotted { same_steps_give_same_skew(plotted, unplotted) }
  plotted
}

// Output that's still waiting for its reader isn't lost.
fn is_output_lost() -> Bool { Stdout.flush() is :failed(reason) and reason is not :busy }

fn report_unsaved(failure: io.Error) -> u8 {
  io.report(1, "weave-skew: can't save the plots: {failure}")
}

fn main() -> u8 {
  // Nothing but the command line decides the board, the numbers or the picture.
  claim never uses Clock
  claim never uses Random
  claim never uses Stdin
  claim never uses Env except [cli.read]
  claim never uses files except [destination.check, io.save_or_print, io.is_same_file]

  // A skew is only printed once its plots are saved, and it's that of the board that was asked for.
  claim before Console.print(text) { is_summary_due(text) }
  claim before io.print_error(text) {
    is_summary_due(text) or text == step_warning or text == glass_warning
  }

  // The step's warning only follows the summary of a coarse step, and such a summary always gets
  // one.
  claim before io.print_error(text) {
    if text == step_warning {
      is_step_coarse() and Console.print.calls.size + io.print_error.calls.size == 1
    }
  }

  claim if io.save_or_print returned _ {
    io.print_error(step_warning).calls.size == if is_step_coarse() { 1 } else { 0 }
  }

  // So it is with glass that's left out, whose warning comes after both.
  claim before io.print_error(text) {
    if text == glass_warning {
      is_glass_lost()
        and Console.print.calls.size + io.print_error.calls.size
          == if is_step_coarse() { 2 } else { 1 }
    }
  }

  claim if io.save_or_print returned _ {
    io.print_error(glass_warning).calls.size == if is_glass_lost() { 1 } else { 0 }
  }

  // Besides that, standard output only gets the help or the plots.
  claim never uses Stdout except [
    cli.read,
    cli.report,
    io.save_or_print,
    Console.print,
    Stdout.flush,
  ]

  // Nor is there another way to warn. Reports are for a run that gives no skew.
  claim never uses Stderr except [io.print_error]
  claim never uses Log except [cli.report, io.report, io.print_error]
  claim if io.save_or_print returned _ { cli.report never called and io.report never called }

  // No board is walked until the plots' path has been looked at, and found possible.
  claim before Study.new(_, _) { destination.check returned _ }
  claim before plot_walk(_, _) { destination.check returned _ }
  claim before io.save_or_print(out, _) {
    any destination.check(checked) returned _ { identical(out, some(checked)) }
  }

  // Good options and such a path always get as far as saving. The command then succeeds just if the
  // plots are saved and no budget is missed. If they're saved, it prints the summary once.
  claim cli.read<Options> called
  claim after cli.read<Options>(_, _, _, _, _) returned _ { destination.check called }
  claim if cli.read<Options> returned _ {
    io.save_or_print.calls.size == (if destination.check returned _ { 1 } else { 0 })
      and result
        == if io.save_or_print returned _ {
          if is_budget_missed() and not (is_output_lost returned true) { 3 } else { 0 }
        } else {
          1
        }
  }

  claim if io.save_or_print returned _ {
    Console.print.calls.size + io.print_error.calls.size
      == 1 + io.print_error(step_warning).calls.size + io.print_error(glass_warning).calls.size
  }

  given = cli.read<Options>("weave-skew") catch e { return cli.report(e) }
  out: Path = if given.out is some(file) { file.path() } else { "skew.svg" }
  destination.check(out) catch e { return report_unsaved(e) }

  design = given.board()
  studied = given.plan().map(plan => Study(design, plan))
  board = if studied is some(found) { found.chosen.worst.board(design) } else { design }
  var plots = Figure(board)
  totals = plot_walk(board, edit plots)

  // This is asked first, since saving replaces the file. If the path is bad, saving says so.
  plots_take_stdout = io.is_same_file(out, "/dev/stdout") catch _ { false }
  io.save_or_print(out, add => add(plots.svg(board, totals, studied))) catch e {
    return report_unsaved(e)
  }

  printed = if studied is some(found) {
    summary.study_text(found, totals)
  } else {
    summary.text(totals)
  }

  if plots_take_stdout { io.print_error(printed) } else { Console.print(printed) }
  if board.has_coarse_step() { io.print_error(step_warning) }
  if totals.loses_glass { io.print_error(glass_warning) }

  // Lost output only becomes exit code 101 if main returns 0, so a miss mustn't hide it.
  if studied is some(found) and found.misses_budget() and not is_output_lost() { 3 } else { 0 }
}
