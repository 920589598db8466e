// What the command prints.
import ./study { Outcome, Study }
import ./totals { Totals }
import ./units { Femtoseconds, Picoseconds, degrees_text, millimeters_text }

pub fn picoseconds_text(time: Femtoseconds) -> Text { "{Picoseconds.units(time)} ps" }

pub fn skew_text(skew: Femtoseconds) -> Text {
  verdict = if skew > 0 {
    "P arrives later"
  } else if skew < 0 {
    "N arrives later"
  } else {
    "the legs arrive together"
  }

  "{picoseconds_text(skew)} ({verdict})"
}

pub fn text(totals: Totals) -> Text {
  """
    route    {millimeters_text(totals.length)} mm in {totals.step_count.with_noun("step", "steps")}
    P delay  {picoseconds_text(totals.p_delay)}
    N delay  {picoseconds_text(totals.n_delay)}
    skew     {skew_text(totals.skew)}
    """
}

fn outcome_line(outcome: Outcome, boards: Int) -> Text {
  sizes = "worst {picoseconds_text(outcome.worst.size)}, median {picoseconds_text(outcome.median)}"
  line = "angle {degrees_text(outcome.angle)}: {sizes}"
  over = outcome.over_budget else return line
  "{line}, {over.with_commas()} of {boards.with_commas()} over budget"
}

fn choice_line(chosen: Outcome) -> Text {
  board = "--angle {degrees_text(chosen.worst.angle)} --seed {chosen.worst.seed}"
  "chosen   angle {degrees_text(chosen.angle)}, whose worst board is {board}"
}

// Returns none if there's no budget.
pub fn verdict_text(study: Study) -> Text? {
  claim (result is none) == (study.plan.budget is none)
  claim if result is some(verdict) {
    verdict.ends_with(if study.misses_budget() { ", missed" } else { ", met" })
  }

  budget = picoseconds_text((try study.plan.budget).units)
  if study.misses_budget() { "{budget}, missed" } else { "{budget}, met" }
}

// `totals` are those of the chosen angle's worst board.
pub fn study_text(study: Study, totals: Totals) -> Text {
  var lines = study.outcomes.map(outcome => outcome_line(outcome, study.plan.boards))
  lines.push(choice_line(study.chosen))
  lines.push(text(totals))
  if verdict_text(study) is some(verdict) { lines.push("budget   {verdict}") }
  lines.join("\n")
}

expect skew_text(12_345) == "12.345 ps (P arrives later)"
expect skew_text(-1) == "-0.001 ps (N arrives later)"
expect skew_text(0) == "0.000 ps (the legs arrive together)"
