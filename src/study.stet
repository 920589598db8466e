// Walks every board of a plan, and chooses an angle.
import parallel
import ./board { Board }
import ./plan { Plan, Sample }
import ./units { Angle, Femtoseconds }

// How the boards at one angle came out. `worst` and `median` are sizes of skew.
// `over_budget` counts boards, and is none if there's no budget.
pub data Outcome {
  angle: Angle,
  worst_board: Sample,
  worst: Femtoseconds,
  median: Femtoseconds,
  over_budget: Int?,
}

fn Outcome.meets_budget(self) -> Bool { @over_budget == 0 }

// Takes the size of each board's skew, in the order of their seeds.
fn Outcome.new(plan: Plan, angle: Angle, sizes: [Femtoseconds]) -> Outcome {
  require sizes.size == plan.boards

  worst = sizes.find_max_by(size => size) else panic("a study has a board")
  Outcome {
    angle,
    worst_board: plan.sample(angle, worst),
    worst: sizes[worst],
    median: sizes.sorted()[sizes.size / 2],
    over_budget: plan.budget.map(budget => sizes.count(size => size > budget.units)),
  }
}

fn skew_size(design: Board, sample: Sample) -> Femtoseconds {
  sample.board(design).walk(_ => {}).skew.abs()
}

fn try_angle(design: Board, plan: Plan, angle: Angle) -> Outcome {
  sizes = parallel.filled_by(plan.boards, index => skew_size(design, plan.sample(angle, index)))
  Outcome(plan, angle, sizes)
}

// Turning wastes panel, so the angle nearest 0 comes first, and then the positive one.
fn turn(angle: Angle) -> (Int, Bool) { (angle.units.abs(), angle < 0) }

fn choose(outcomes: [Outcome]) -> Outcome {
  meeting = outcomes.filter(each => each.meets_budget())
  if meeting.min_by(each => turn(each.angle)) is some(nearest) { return nearest }

  outcomes.min_by(each => (each.worst, turn(each.angle))) else panic("a study has an angle")
}

// There's an outcome for each of the plan's angles.
pub type Study {
  pub readonly plan: Plan,
  pub readonly outcomes: List<Outcome>,
  pub readonly chosen: Outcome,
}

// The plan's angles and seeds take the place of the design's own.
pub fn Study.new(design: Board, plan: Plan) -> Study {
  outcomes = parallel.map(plan.angles, angle => try_angle(design, plan, angle))
  Study { plan, outcomes, chosen: choose(outcomes) }
}

// A study with no budget can't miss it.
pub fn Study.misses_budget(self) -> Bool { @plan.budget is not none and not @chosen.meets_budget() }
