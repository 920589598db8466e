// The reasons to doubt a skew. The terminal and the picture both take their warnings from here.
import ./board { Board }
import ./totals { Totals }

// Warnings are given in this order.
pub type Warning = coarse_step | lost_glass

fn Warning.applies(self, board: Board, totals: Totals) -> Bool {
  match self {
    :coarse_step => board.has_coarse_step()
    :lost_glass => totals.loses_glass
  }
}

// Returns the warnings for a board that was walked to these totals.
pub fn warnings_for(board: Board, totals: Totals) -> List<Warning> {
  Warning.all.filter(warning => warning.applies(board, totals))
}

const lost_glass_words =
  "--laminate asks for more glass than these bundles hold, so this skew may be too low"

pub fn Warning.on_terminal(self) -> Text {
  words: Str = match self {
    :coarse_step => "--step is more than a tenth of --pitch, so this skew may be far off"
    :lost_glass => lost_glass_words
  }

  "weave-skew: warning: {words}"
}

pub fn Warning.in_picture(self) -> Str {
  match self {
    :coarse_step => "The step is more than a tenth of the pitch, so this skew may be far off."
    :lost_glass => lost_glass_words
  }
}
