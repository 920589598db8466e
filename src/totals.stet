// What a walk adds up to: its length, its delays in whole femtoseconds, and whether any step lost
// glass.
//
// Rounding each step by itself would lose the delay of a fine walk, so each leg carries what's left
// of a femtosecond into its next step.
import ./laminate { Mixture }
import ./route { SegmentLength }
import ./stripline { Slowness }
import ./units { Femtoseconds, Nanometers }

// A length in nanometers times a Slowness counts in these parts of a femtosecond.
const parts = 1_000_000_000

// The carry starts at a half, so that a total is rounded to the nearest femtosecond.
const half = 500_000_000

type Carry = Int where 0 <= it < parts

// A step that's still to be timed. `loses_glass` says that either leg's mixture does.
pub data Stride { length: SegmentLength, p: Slowness, n: Slowness, loses_glass: Bool }

// Unless this is inlined, a study takes about 2% longer.
pub inline fn Stride.new(length: SegmentLength, p: Mixture, n: Mixture) -> Stride {
  Stride {
    length,
    p: stripline.slowness(p.dk),
    n: stripline.slowness(n.dk),
    loses_glass: p.loses_glass or n.loses_glass,
  }
}

// One leg's part in a step.
pub data LegTiming { slowness: Slowness, delay: Femtoseconds }

// A stride, with the delay that each leg took.
pub data Timing { length: SegmentLength, p: LegTiming, n: LegTiming, loses_glass: Bool }

// `steps` is only there for the claims, so a walk of any length takes the same memory.
pub type Totals {
  pub readonly length: Nanometers = 0,
  pub readonly step_count: Int = 0,
  pub readonly p_delay: Femtoseconds = 0,
  pub readonly n_delay: Femtoseconds = 0,
  pub readonly skew: Femtoseconds = 0,
  pub readonly loses_glass: Bool = false,
  p_carry: Carry = half,
  n_carry: Carry = half,
  pub readonly steps: ProofOnly<List<Timing>> = proof_only([]),
}
  claim @step_count == @steps.size and @length == @steps.sum(step => step.length)
  claim @p_delay == @steps.sum(step => step.p.delay)
  claim @n_delay == @steps.sum(step => step.n.delay)
  claim @loses_glass == any step in @steps { step.loses_glass }

  // The skew is the sum of the steps' differences, and the difference of the legs' sums.
  claim @skew == @steps.sum(step => step.p.delay - step.n.delay)
  claim @skew == @p_delay - @n_delay

  // However many steps there are, a total is within half a femtosecond of the unrounded one.
  claim @p_delay * parts + @p_carry == half + @steps.sum(step => step.length * step.p.slowness)
  claim @n_delay * parts + @n_carry == half + @steps.sum(step => step.length * step.n.slowness)

// Says whether a total is within half a femtosecond of a sum of nanometers times femtoseconds per
// meter. It doesn't use the constants above, so that a wrong one can't change this too.
spec fn is_nearest(total: Int, unrounded: Int) -> Bool {
  -500_000_000 <= total * 1_000_000_000 - unrounded <= 500_000_000
}

// A fine step doesn't round a delay away.
pub proof fn rounding_does_not_add_up(totals: Totals) {
  claim is_nearest(totals.p_delay, totals.steps.sum(step => step.length * step.p.slowness))
  claim is_nearest(totals.n_delay, totals.steps.sum(step => step.length * step.n.slowness))
}

pub proof fn same_steps_give_same_skew(one: Totals, other: Totals) {
  require one.steps.size == other.steps.size
  require every at, step in one.steps {
    step.length == other.steps[at].length
      and step.p.slowness == other.steps[at].p.slowness
      and step.n.slowness == other.steps[at].n.slowness
  }

  claim one.skew == other.skew
}

pub fn Totals.new() -> Totals { Totals {} }

// Adds a step, and returns its delays.
pub fn Totals.add(edit self, stride: Stride) -> Timing {
  claim @steps == old @steps + [result]
  claim result.length == stride.length and result.loses_glass == stride.loses_glass
  claim result.p.slowness == stride.p and result.n.slowness == stride.n

  // Time never runs backward.
  claim result.p.delay >= 0 and result.n.delay >= 0

  Stride { length, p, n, loses_glass } = stride
  timing = Timing {
    length,
    p: time_leg(length, p, edit @p_carry),
    n: time_leg(length, n, edit @n_carry),
    loses_glass,
  }

  @length += length
  @step_count += 1
  @p_delay += timing.p.delay
  @n_delay += timing.n.delay
  @skew += timing.p.delay - timing.n.delay
  if loses_glass { @loses_glass = true }
  @steps = proof_only(@steps + [timing])
  timing
}

fn time_leg(length: SegmentLength, slowness: Slowness, edit carry: Carry) -> LegTiming {
  due = carry + length * slowness
  carry = due % parts
  LegTiming { slowness, delay: due / parts }
}

test "steps that each take under a femtosecond still add up" {
  var totals = Totals()
  stride = Stride { length: 1, p: 6_700_600, n: 6_600_400, loses_glass: false }
  for _ in 0..1_000_000 { _ = totals.add(stride) }
  expect totals.p_delay == 6701 and totals.n_delay == 6600 and totals.skew == 101
}

test "the longest and slowest step fits" {
  var totals = Totals()
  stride = Stride { length: 30_000_000_000, p: 110_000_000, n: 3_000_000, loses_glass: false }
  expect totals.add(stride).p.delay == 3_300_000_000
}
