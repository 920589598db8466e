// What the command prints.
import ./study { Study }
import ./totals { Totals }
import ./units { Femtoseconds, degrees_text, millimeters_text }

// Three decimal places hold a number of femtoseconds exactly.
type Picoseconds = Decimal(3)

fn picoseconds_text(time: Femtoseconds) -> Text { "{Picoseconds.units(time)} ps" }

pub fn skew_text(skew: Femtoseconds) -> Text {
  verdict = if skew > 0 {
    "P arrives later"
  } else if skew < 0 {
    "N arrives later"
  } else {
    "the legs arrive together"
  }

  "{picoseconds_text(skew)} ({verdict})"
}

pub fn text(totals: Totals) -> Text {
  """
    route    {millimeters_text(totals.length)} mm in {totals.step_count.with_noun("step", "steps")}
    P delay  {picoseconds_text(totals.p_delay)}
    N delay  {picoseconds_text(totals.n_delay)}
    skew     {skew_text(totals.skew)}
    """
}

// `totals` are those of the chosen angle's worst board.
pub fn study_text(study: Study, totals: Totals) -> Text {
  chosen = study.chosen
  worst = picoseconds_text(chosen.worst)
  median = picoseconds_text(chosen.median)
  board = "--angle {degrees_text(chosen.worst_board.angle)} --seed {chosen.worst_board.seed}"
  """
    angle {degrees_text(chosen.angle)}: worst {worst}, median {median}
    chosen   angle {degrees_text(chosen.angle)}, whose worst board is {board}
    {text(totals)}
    """
}

expect skew_text(12_345) == "12.345 ps (P arrives later)"
expect skew_text(-1) == "-0.001 ps (N arrives later)"
expect skew_text(0) == "0.000 ps (the legs arrive together)"
