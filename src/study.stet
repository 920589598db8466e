// Walks every try of a plan's boards, and chooses an angle.
import parallel
import ./board { Board }
import ./plan { Plan }
import ./units { Angle, Degrees, Femtoseconds }

// One walk of a board: the `--angle` and `--seed` that a single run would take, and the size of its
// skew.
pub data Try { angle: Degrees, seed: u64, size: Femtoseconds }

pub fn Try.board(self, design: Board) -> Board { design.laid_at(@angle, @seed) }

// How the boards at one of the plan's angles came out. `worst` is the worst board's worst try, and
// `median` is a size of skew. `over_budget` counts boards, and is none if there's no budget.
pub data Outcome { angle: Angle, worst: Try, median: Femtoseconds, over_budget: Int? }

fn Outcome.meets_budget(self) -> Bool { @over_budget == 0 }

// Says whether this is the first of the largest sizes.
spec fn is_worst(sizes: [Int], at: Int) -> Bool {
  0 <= at < sizes.size and every other, size in sizes {
    if other < at { size < sizes[at] } else { size <= sizes[at] }
  }
}

// Says whether this is the middle size, or the larger of the middle two.
spec fn is_median(sizes: [Int], median: Int) -> Bool {
  2 * sizes.count(size => size < median) <= sizes.size < 2 * sizes.count(size => size <= median)
}

fn median_of(sizes: [Femtoseconds]) -> Femtoseconds {
  require sizes.size > 0
  claim is_median(sizes, result)

  sizes.sorted()[sizes.size / 2]
}

// Says whether an outcome is right for boards whose worst tries are these.
spec fn Outcome.sums_up(self, plan: Plan, tries: [Try]) -> Bool {
  sizes = tries.map(each => each.size)
  at = @worst.seed - plan.first_seed
  sizes.size == plan.boards
    and is_worst(sizes, at)
    and @worst == tries[at]
    and is_median(sizes, @median)
    and if plan.budget is some(budget) {
      @over_budget is some(count) and count == sizes.count(size => size > budget.units)
    } else {
      @over_budget is none
    }
}

// Takes each board's worst try, in the order of their seeds.
fn Outcome.new(plan: Plan, angle: Angle, tries: [Try]) -> Outcome {
  require tries.size == plan.boards
  proved require every index, worst in tries { worst.seed == plan.first_seed + index }
  claim result.angle == angle and result.sums_up(plan, tries)

  sizes = tries.map(each => each.size)
  worst = sizes.find_max_by(size => size) else panic("a study has a board")
  Outcome {
    angle,
    worst: tries[worst],
    median: median_of(sizes),
    over_budget: plan.budget.map(budget => sizes.count(size => size > budget.units)),
  }
}

fn skew_size(design: Board, angle: Degrees, seed: u64) -> Femtoseconds {
  design.laid_at(angle, seed).totals().skew.abs()
}

// Tries one board, and returns the try with the largest skew. In a tie, it has the lowest angle.
fn worst_try(design: Board, plan: Plan, angle: Angle, index: Int) -> Try {
  require 0 <= index < plan.boards
  claim result.seed == plan.first_seed + index
  claim plan.is_tried(angle, index, result.angle)
  claim result.size == skew_size(design, result.angle, result.seed)
  claim every tried: Degrees {
    if plan.is_tried(angle, index, tried) {
      size = skew_size(design, tried, result.seed)
      if tried < result.angle { size < result.size } else { size <= result.size }
    }
  }

  seed = plan.first_seed + u64(index)
  tries = plan.angles_to_try(angle, index).map(tried => {
    Try { angle: tried, seed, size: skew_size(design, tried, seed) }
  })

  tries.max_by(each => each.size) else panic("a board is tried at the angle itself")
}

// Each board's worst try at this angle.
spec fn worst_tries(design: Board, plan: Plan, angle: Angle) -> [Try] {
  range_list(0, plan.boards).map(index => worst_try(design, plan, angle, index))
}

spec fn is_within_budget(design: Board, plan: Plan, angle: Angle) -> Bool {
  plan.budget is some(budget)
    and every worst in worst_tries(design, plan, angle) { worst.size <= budget.units }
}

// Tries every board at one of the plan's angles.
fn outcome_at(design: Board, plan: Plan, angle: Angle) -> Outcome {
  claim result.angle == angle and result.sums_up(plan, worst_tries(design, plan, angle))
  claim result.meets_budget() == is_within_budget(design, plan, angle)

  tries = parallel.filled_by(plan.boards, index => worst_try(design, plan, angle, index))
  prove tries == worst_tries(design, plan, angle)
  Outcome(plan, angle, tries)
}

// Turning wastes panel, so the angle nearest 0 comes first, and then the positive one.
fn turn(angle: Angle) -> (Int, Bool) { (angle.units.abs(), angle < 0) }

// Says whether `chosen` is at least as good a choice as `other`.
spec fn is_preferred(chosen: Outcome, other: Outcome) -> Bool {
  turns_no_further = chosen.angle.units.abs() < other.angle.units.abs()
    or chosen.angle.units == other.angle.units
    or chosen.angle.units == other.angle.units.abs()
  if chosen.over_budget == 0 {
    other.over_budget != 0 or turns_no_further
  } else {
    other.over_budget != 0
      and (chosen.worst.size < other.worst.size
        or (chosen.worst.size == other.worst.size and turns_no_further))
  }
}

fn choose(outcomes: [Outcome]) -> Outcome {
  claim outcomes.has(result) and every other in outcomes { is_preferred(result, other) }

  meeting = outcomes.filter(each => each.meets_budget())
  if meeting.min_by(each => turn(each.angle)) is some(nearest) { return nearest }

  outcomes.min_by(each => (each.worst.size, turn(each.angle))) else panic("a study has an angle")
}

// There's an outcome for each of the plan's angles.
pub type Study {
  pub readonly plan: Plan,
  pub readonly outcomes: List<Outcome>,
  pub readonly chosen: Outcome,
}

// The plan's angles and seeds take the place of the design's own.
pub fn Study.new(design: Board, plan: Plan) -> Study {
  // Every board at every angle counts once.
  claim identical(result.plan, plan) and result.outcomes.size == plan.angles.size
  claim every at, angle in plan.angles {
    result.outcomes[at].angle == angle
      and result.outcomes[at].sums_up(plan, worst_tries(design, plan, angle))
  }

  claim result.outcomes.has(result.chosen)
  claim every other in result.outcomes { is_preferred(result.chosen, other) }

  // The board that's named has the worst skew that's given.
  spec named = result.chosen.worst
  claim skew_size(design, named.angle, named.seed) == named.size

  // A budget is met just when some angle has no board over it, and then the chosen angle has none.
  spec is_met = plan.budget is not none and not result.misses_budget()
  claim is_met == any angle in plan.angles { is_within_budget(design, plan, angle) }
  claim if is_met { is_within_budget(design, plan, result.chosen.angle) }

  outcomes = parallel.map(plan.angles, angle => outcome_at(design, plan, angle))
  Study { plan, outcomes, chosen: choose(outcomes) }
}

// A study with no budget can't miss it.
pub fn Study.misses_budget(self) -> Bool { @plan.budget is not none and not @chosen.meets_budget() }

spec fn is_no_better(outcome: Outcome, other: Outcome) -> Bool {
  outcome.worst.size >= other.worst.size
    and outcome.median >= other.median
    and (outcome.over_budget else 0) >= (other.over_budget else 0)
}

// Adding a tolerance never makes an angle look better, so it never turns `missed` into `met`.
pub proof fn tolerance_hides_nothing(design: Board, plan: Plan) {
  claim if Study(design, plan) returns loose {
    if Study(design, Plan { ..plan, tolerance: 0 }) returns exact {
      (every at in 0..plan.angles.size { is_no_better(loose.outcomes[at], exact.outcomes[at]) })
        and if exact.misses_budget() { loose.misses_budget() }
    }
  }

  exact_plan = Plan { ..plan, tolerance: 0 }
  if Study(design, plan) returns loose {
    if Study(design, exact_plan) returns exact {
      prove every at in 0..plan.angles.size {
        is_no_better(loose.outcomes[at], exact.outcomes[at])
      } by {
        tries = worst_tries(design, plan, plan.angles[at])
        exact_tries = worst_tries(design, exact_plan, plan.angles[at])
        prove every index, worst in tries { worst.size >= exact_tries[index].size } by {
          prove exact_tries[index].angle == plan.angles[at]
          prove plan.is_tried(plan.angles[at], index, plan.angles[at])
        }

        larger_sizes_are_no_better(plan, loose.outcomes[at], tries, exact.outcomes[at], exact_tries)
      }
    }
  }
}

proof fn larger_sizes_are_no_better(
  plan: Plan,
  outcome: Outcome,
  tries: [Try],
  other: Outcome,
  others: [Try],
) {
  require outcome.sums_up(plan, tries), other.sums_up(plan, others)
  require every at, worst in tries { worst.size >= others[at].size }
  claim is_no_better(outcome, other)

  sizes = tries.map(each => each.size)
  smaller = others.map(each => each.size)
  no_fewer_exceed(sizes, smaller, outcome.median)
  if plan.budget is some(budget) { no_fewer_exceed(sizes, smaller, budget.units) }
}

// If each size is at least its match in `smaller`, then at least as many exceed any limit. That
// keeps the number over a budget from falling, and the median too.
proof fn no_fewer_exceed(sizes: [Int], smaller: [Int], limit: Int) {
  require sizes.size == smaller.size, every at, size in sizes { size >= smaller[at] }
  claim sizes.count(size => size > limit) >= smaller.count(size => size > limit)

  if sizes.size > 0 {
    no_fewer_exceed(sizes[..sizes.size - 1], smaller[..sizes.size - 1], limit)
  }
}
