// Works out all that a run has to say, before any of it is saved or printed.
import ./board { Board }
import ./figure { Figure }
import ./options { Options }
import ./plan { Plan }
import ./study { Study }
import ./summary
import ./totals { Totals, same_steps_give_same_skew }
import ./warning { Warning, warnings_for }

// The picture, summary and warnings are all of one board. In a study, that's the try that's named.
pub data Report { svg: Text, summary: Text, warnings: List<Warning>, misses_budget: Bool }

// Says whether this is the summary of the board that was asked for. In a study, that's the chosen
// angle's worst try.
spec fn is_summary_of(asked: Options, text: Str) -> Bool {
  any plot_walk(walked, _) returned summed {
    if asked.plan() is some(plan) {
      any Study.new(design, tried) returned found {
        identical(design, asked.board())
          and identical(tried, plan)
          and identical(walked, found.chosen.worst.board(design))
          and text == summary.study_text(found, summed)
      }
    } else {
      identical(walked, asked.board()) and text == summary.text(summed)
    }
  }
}

// Says whether these are the warnings that are due, each once, with the step's first. It's written
// apart from `warnings_for`, and reads the options and not the board, so that a slip there shows.
spec fn are_warnings_of(asked: Options, warnings: [Warning]) -> Bool {
  is_step_coarse = asked.step.units > asked.pitch.units / 10
  is_glass_lost = any plot_walk(_, _) returned summed { summed.loses_glass }
  warnings
    == (if is_step_coarse { [Warning.coarse_step] } else { [] })
      + (if is_glass_lost { [Warning.lost_glass] } else { [] })
}

pub fn Report.new(given: Options) -> Report {
  claim plot_walk.calls.size == 1
  claim is_summary_of(given, result.summary)
  claim are_warnings_of(given, result.warnings)
  claim result.misses_budget == any Study.new(_, _) returned found { found.misses_budget() }

  match given.plan() {
    none => of_single_run(given.board())
    some(plan) => of_study(given.board(), plan)
  }
}

fn of_single_run(board: Board) -> Report {
  var plots = Figure(board)
  totals = plot_walk(board, edit plots)
  warnings = warnings_for(board, totals)
  Report {
    svg: plots.svg(board, warnings, none),
    summary: summary.text(totals),
    warnings,
    misses_budget: false,
  }
}

fn of_study(design: Board, plan: Plan) -> Report {
  study = Study(design, plan)
  board = study.chosen.worst.board(design)
  var plots = Figure(board)
  totals = plot_walk(board, edit plots)
  warnings = warnings_for(board, totals)
  Report {
    svg: plots.svg(board, warnings, study),
    summary: summary.study_text(study, totals),
    warnings,
    misses_budget: study.misses_budget(),
  }
}

// Walks the board that's reported, and records its steps in `plots`. It's a function of its own so
// that claims can name this one walk. They can't ask about every call of `Board.walk`, since a
// study makes many of those in parallel.
fn plot_walk(board: Board, edit plots: Figure) -> Totals {
  claim any Board.walk(walked, _) returned summed {
    identical(walked, board) and identical(summed, result)
  }

  // Plotting a board doesn't change its skew, so a study's is the same as a single run's.
  claim if board.totals() returns unplotted { result.skew == unplotted.skew }

  plotted = board.walk(step => plots.add(step))
  proof if board.totals() returns unplotted { same_steps_give_same_skew(plotted, unplotted) }
  plotted
}
