// Reads the command line, has its report worked out, and then saves the plots and prints the
// summary and any warnings.
import cli
import io
import system { Stdout }
import ./board { Board }
import ./destination
import ./options { Options }
import ./report { Report }
import ./warning { Warning }

fn main() -> u8 {
  // Nothing but the command line decides the board, the numbers or the picture.
  claim never uses Clock
  claim never uses Random
  claim never uses Stdin
  claim never uses Env except [cli.read]
  claim never uses files except [destination.check, io.save_or_print, io.is_same_file]

  // There's no other way to walk a board or to print, so the claims below leave nothing out.
  claim never uses Board.walk except [Report.new]
  claim never uses Stdout except [
    cli.read,
    cli.report,
    io.save_or_print,
    print_summary,
    Stdout.flush,
  ]
  claim never uses Stderr except [print_summary, print_warnings]
  claim never uses Log except [cli.report, io.report, print_summary, print_warnings]

  // Looking. Good options always get a look at the plots' path, before any board is walked. There's
  // one report at most, which is for those options.
  claim cli.read<Options> called
  claim after cli.read<Options>(_, _, _, _, _) returned _ { destination.check called }
  claim before Report.new(given) {
    destination.check returned _
      and Report.new never called
      and any cli.read<Options>(_, _, _, _, _) returned asked { identical(given, asked) }
  }

  // Saving. If the look passes, that same path is saved to once.
  claim io.save_or_print.calls.size == if destination.check returned _ { 1 } else { 0 }
  claim before io.save_or_print(out, _) {
    any destination.check(checked) returned _ { identical(out, some(checked)) }
  }

  // Printing. The report's summary follows the save, and its warnings follow the summary. Once the
  // plots are saved, both are printed once, and no error is.
  claim before print_summary(text, _) {
    io.save_or_print returned _ and any Report.new(_) returned made { text == made.summary }
  }

  claim before print_warnings(warnings) {
    print_summary returned _ and any Report.new(_) returned made { warnings == made.warnings }
  }

  claim if io.save_or_print returned _ {
    print_summary.calls.size == 1
      and print_warnings.calls.size == 1
      and cli.report never called
      and io.report never called
  }

  // Exiting. With good options, it succeeds just if the plots are saved and no budget is missed.
  claim if cli.read<Options> returned _ {
    is_missed = any Report.new(_) returned made { made.misses_budget }
    result
      == if io.save_or_print returned _ {
        if is_missed and not (is_output_lost returned true) { 3 } else { 0 }
      } else {
        1
      }
  }

  given = cli.read<Options>("weave-skew") catch e { return cli.report(e) }
  out: Path = if given.out is some(file) { file.path() } else { "skew.svg" }
  destination.check(out) catch e { return exit_unsaved(e) }

  report = Report(given)

  // This is asked first, since saving replaces the file. If the path is bad, saving says so.
  plots_take_stdout = io.is_same_file(out, "/dev/stdout") catch _ { false }
  io.save_or_print(out, add => add(report.svg)) catch e { return exit_unsaved(e) }

  print_summary(report.summary, to_stderr: plots_take_stdout)
  print_warnings(report.warnings)

  // Lost output only becomes exit code 101 if main returns 0, so a miss mustn't hide it.
  if report.misses_budget and not is_output_lost() { 3 } else { 0 }
}

fn exit_unsaved(failure: io.Error) -> u8 {
  io.report(1, "weave-skew: can't save the plots: {failure}")
}

fn print_summary(summary: Str, to_stderr: Bool) {
  // It's printed once, and nothing else is.
  claim Console.print.calls.size == if to_stderr { 0 } else { 1 }
  claim io.print_error.calls.size == if to_stderr { 1 } else { 0 }
  claim before Console.print(text) { text == summary }
  claim before io.print_error(text) { text == summary }
  claim never uses Stdout except [Console.print]
  claim never uses Stderr except [io.print_error]
  claim never uses Log except [io.print_error]

  if to_stderr { io.print_error(summary) } else { Console.print(summary) }
}

fn print_warnings(warnings: [Warning]) {
  // Each is printed once, in order, and nothing else is.
  claim io.print_error.calls.size == warnings.size
  claim before io.print_error(text) {
    warnings.get(io.print_error.calls.size) is some(next) and text == next.on_terminal()
  }

  claim never uses Stderr except [io.print_error]
  claim never uses Log except [io.print_error]

  for warning in warnings { io.print_error(warning.on_terminal()) }
}

// Output that's still waiting for its reader isn't lost.
fn is_output_lost() -> Bool { Stdout.flush() is :failed(reason) and reason is not :busy }
