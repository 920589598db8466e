// Walks every try of a plan's boards, and chooses an angle.
import parallel
import ./board { Board }
import ./plan { Plan, Sample }
import ./units { Angle, Degrees, Femtoseconds }

// One try of a board, and the size of its skew.
data Trial { sample: Sample, size: Femtoseconds }

// How the boards at one angle came out. `worst` and `median` are sizes of skew.
// `over_budget` counts boards, and is none if there's no budget.
pub data Outcome {
  angle: Angle,
  worst_board: Sample,
  worst: Femtoseconds,
  median: Femtoseconds,
  over_budget: Int?,
}

fn Outcome.meets_budget(self) -> Bool { @over_budget == 0 }

// Says whether this is the first of the largest sizes.
spec fn is_worst(sizes: [Int], at: Int) -> Bool {
  0 <= at < sizes.size and every other, size in sizes {
    if other < at { size < sizes[at] } else { size <= sizes[at] }
  }
}

// Says whether this is the middle size, or the larger of the middle two.
spec fn is_median(sizes: [Int], median: Int) -> Bool {
  2 * sizes.count(size => size < median) <= sizes.size < 2 * sizes.count(size => size <= median)
}

fn median_of(sizes: [Femtoseconds]) -> Femtoseconds {
  require sizes.size > 0
  claim is_median(sizes, result)

  sizes.sorted()[sizes.size / 2]
}

// Says whether an outcome is right for boards whose worst tries are these.
spec fn Outcome.sums_up(self, plan: Plan, trials: [Trial]) -> Bool {
  sizes = trials.map(trial => trial.size)
  at = @worst_board.seed - plan.first_seed
  sizes.size == plan.boards
    and is_worst(sizes, at)
    and @worst == sizes[at]
    and @worst_board == trials[at].sample
    and is_median(sizes, @median)
    and if plan.budget is some(budget) {
      @over_budget is some(count) and count == sizes.count(size => size > budget.units)
    } else {
      @over_budget is none
    }
}

// Takes each board's worst try, in the order of their seeds.
fn Outcome.new(plan: Plan, angle: Angle, trials: [Trial]) -> Outcome {
  require trials.size == plan.boards
  proved require every index, trial in trials { trial.sample.seed == plan.first_seed + index }
  claim result.angle == angle and result.sums_up(plan, trials)

  sizes = trials.map(trial => trial.size)
  worst = sizes.find_max_by(size => size) else panic("a study has a board")
  Outcome {
    angle,
    worst_board: trials[worst].sample,
    worst: sizes[worst],
    median: median_of(sizes),
    over_budget: plan.budget.map(budget => sizes.count(size => size > budget.units)),
  }
}

fn skew_size(design: Board, sample: Sample) -> Femtoseconds {
  sample.board(design).totals().skew.abs()
}

// Tries one board, and returns the try with the largest skew. In a tie, it has the lowest angle.
fn worst_try(design: Board, plan: Plan, angle: Angle, index: Int) -> Trial {
  require 0 <= index < plan.boards
  claim result.sample.seed == plan.first_seed + index
  claim plan.is_tried(angle, index, result.sample.angle)
  claim result.size == skew_size(design, result.sample)
  claim every tried: Degrees {
    if plan.is_tried(angle, index, tried) {
      size = skew_size(design, Sample { ..result.sample, angle: tried })
      if tried < result.sample.angle { size < result.size } else { size <= result.size }
    }
  }

  trials = plan.tries(angle, index).map(tried => {
    sample = Sample { angle: tried, seed: plan.first_seed + u64(index) }
    Trial { sample, size: skew_size(design, sample) }
  })

  trials.max_by(trial => trial.size) else panic("a board is tried at the angle itself")
}

// Each board's worst try at this angle.
spec fn trials_at(design: Board, plan: Plan, angle: Angle) -> [Trial] {
  range_list(0, plan.boards).map(index => worst_try(design, plan, angle, index))
}

spec fn is_within_budget(design: Board, plan: Plan, angle: Angle) -> Bool {
  plan.budget is some(budget)
    and every trial in trials_at(design, plan, angle) { trial.size <= budget.units }
}

fn try_angle(design: Board, plan: Plan, angle: Angle) -> Outcome {
  claim result.angle == angle and result.sums_up(plan, trials_at(design, plan, angle))
  claim result.meets_budget() == is_within_budget(design, plan, angle)

  trials = parallel.filled_by(plan.boards, index => worst_try(design, plan, angle, index))
  prove trials == trials_at(design, plan, angle)
  Outcome(plan, angle, trials)
}

// Turning wastes panel, so the angle nearest 0 comes first, and then the positive one.
fn turn(angle: Angle) -> (Int, Bool) { (angle.units.abs(), angle < 0) }

// Says whether `chosen` is at least as good a choice as `other`.
spec fn is_preferred(chosen: Outcome, other: Outcome) -> Bool {
  turns_no_further = chosen.angle.units.abs() < other.angle.units.abs()
    or chosen.angle.units == other.angle.units
    or chosen.angle.units == other.angle.units.abs()
  if chosen.over_budget == 0 {
    other.over_budget != 0 or turns_no_further
  } else {
    other.over_budget != 0
      and (chosen.worst < other.worst or (chosen.worst == other.worst and turns_no_further))
  }
}

fn choose(outcomes: [Outcome]) -> Outcome {
  claim outcomes.has(result) and every other in outcomes { is_preferred(result, other) }

  meeting = outcomes.filter(each => each.meets_budget())
  if meeting.min_by(each => turn(each.angle)) is some(nearest) { return nearest }

  outcomes.min_by(each => (each.worst, turn(each.angle))) else panic("a study has an angle")
}

// There's an outcome for each of the plan's angles.
pub type Study {
  pub readonly plan: Plan,
  pub readonly outcomes: List<Outcome>,
  pub readonly chosen: Outcome,
}

// The plan's angles and seeds take the place of the design's own.
pub fn Study.new(design: Board, plan: Plan) -> Study {
  // Every board at every angle counts once.
  claim identical(result.plan, plan) and result.outcomes.size == plan.angles.size
  claim every at, angle in plan.angles {
    result.outcomes[at].angle == angle
      and result.outcomes[at].sums_up(plan, trials_at(design, plan, angle))
  }

  claim result.outcomes.has(result.chosen)
  claim every other in result.outcomes { is_preferred(result.chosen, other) }

  // The board that's named has the worst skew that's given.
  claim skew_size(design, result.chosen.worst_board) == result.chosen.worst

  // A budget is met just when some angle has no board over it, and then the chosen angle has none.
  spec is_met = plan.budget is not none and not result.misses_budget()
  claim is_met == any angle in plan.angles { is_within_budget(design, plan, angle) }
  claim if is_met { is_within_budget(design, plan, result.chosen.angle) }

  outcomes = parallel.map(plan.angles, angle => try_angle(design, plan, angle))
  Study { plan, outcomes, chosen: choose(outcomes) }
}

// A study with no budget can't miss it.
pub fn Study.misses_budget(self) -> Bool { @plan.budget is not none and not @chosen.meets_budget() }

spec fn is_no_better(outcome: Outcome, other: Outcome) -> Bool {
  outcome.worst >= other.worst
    and outcome.median >= other.median
    and (outcome.over_budget else 0) >= (other.over_budget else 0)
}

// Adding a tolerance never makes an angle look better, so it never turns `missed` into `met`.
pub proof fn tolerance_hides_nothing(design: Board, plan: Plan) {
  claim if Study(design, plan) returns loose {
    if Study(design, Plan { ..plan, tolerance: 0 }) returns exact {
      (every at in 0..plan.angles.size { is_no_better(loose.outcomes[at], exact.outcomes[at]) })
        and if exact.misses_budget() { loose.misses_budget() }
    }
  }

  exact_plan = Plan { ..plan, tolerance: 0 }
  if Study(design, plan) returns loose {
    if Study(design, exact_plan) returns exact {
      prove every at in 0..plan.angles.size {
        is_no_better(loose.outcomes[at], exact.outcomes[at])
      } by {
        trials = trials_at(design, plan, plan.angles[at])
        exact_trials = trials_at(design, exact_plan, plan.angles[at])
        prove every index, trial in trials { trial.size >= exact_trials[index].size } by {
          prove exact_trials[index].sample.angle == plan.angles[at]
          prove plan.is_tried(plan.angles[at], index, plan.angles[at])
        }

        larger_sizes_are_no_better(
          plan,
          loose.outcomes[at],
          trials,
          exact.outcomes[at],
          exact_trials,
        )
      }
    }
  }
}

proof fn larger_sizes_are_no_better(
  plan: Plan,
  outcome: Outcome,
  trials: [Trial],
  other: Outcome,
  others: [Trial],
) {
  require outcome.sums_up(plan, trials), other.sums_up(plan, others)
  require every at, trial in trials { trial.size >= others[at].size }
  claim is_no_better(outcome, other)

  sizes = trials.map(trial => trial.size)
  smaller = others.map(trial => trial.size)
  counts_follow_sizes(sizes, smaller, outcome.median, other.median)
  if plan.budget is some(budget) { counts_follow_sizes(sizes, smaller, budget.units, 0) }
}

proof fn counts_follow_sizes(sizes: [Int], smaller: [Int], low: Int, high: Int) {
  require sizes.size == smaller.size, every at, size in sizes { size >= smaller[at] }
  claim sizes.count(size => size > low) >= smaller.count(size => size > low)
  claim if low < high {
    sizes.count(size => size <= low) <= smaller.count(size => size < high)
  }

  if sizes.size > 0 {
    counts_follow_sizes(sizes[..sizes.size - 1], smaller[..sizes.size - 1], low, high)
  }
}
