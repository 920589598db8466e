// Which boards a study tries.
import ./board { Board }
import ./units { Angle, Degrees, Picoseconds }
import ./weave { Weave }

pub type BoardCount = Int where 1 <= it <= 10_000, "has to be from 1 to 10,000"
pub type Tolerance = Degrees where 0 <= it <= 360, "has to be from 0 to 360"
pub type Budget = Picoseconds where it >= 0, "has to be 0 or more"

// Says whether there's a seed for each board, counting up from the first.
pub fn has_seeds(first_seed: u64, boards: BoardCount) -> Bool {
  first_seed <= u64.max_value() - u64(boards - 1)
}

pub data Plan {
  angles: List<Angle>,
  boards: BoardCount,
  first_seed: u64,
  tolerance: Tolerance = 0,
  budget: Budget? = none,
} where angles.size > 0, has_seeds(first_seed, boards)

// One board of a study, as the `--angle` and `--seed` of a single run would name it.
pub data Sample { angle: Degrees, seed: u64 }

spec fn is_rounded_toward_zero(quotient: Int, dividend: Int, divisor: Int) -> Bool {
  left_over = dividend - quotient * divisor
  if dividend >= 0 { 0 <= left_over < divisor } else { -divisor < left_over <= 0 }
}

// Returns the board with this index, counted from 0, at one of the study's angles.
pub fn Plan.sample(self, angle: Angle, index: Int) -> Sample {
  require 0 <= index < @boards
  claim result.seed == @first_seed + index

  // No board lies outside the tolerance.
  spec moved = result.angle.units - angle.units
  claim moved.abs() <= @tolerance.units
  claim if @boards == 1 {
    moved == 0
  } else {
    is_rounded_toward_zero(moved, @tolerance.units * (2 * index - (@boards - 1)), @boards - 1)
  }

  // The boards spread evenly across the tolerance. Division rounds toward zero.
  gaps = @boards - 1
  offset = if gaps == 0 { 0 } else { @tolerance.units * (2 * index - gaps) / gaps }
  Sample { angle: angle + Degrees.units(offset), seed: @first_seed + u64(index) }
}

// Lays a design at this angle, on this seed's cloth.
pub fn Sample.board(self, design: Board) -> Board {
  // This is the float that a single run reads from the angle's text.
  angle = F64.from_decimal(@angle.units, -6)
  Board { ..design, weave: Weave(design.weave.cloth, @seed), angle }
}
