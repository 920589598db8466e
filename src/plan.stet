// Which boards a study tries, and at which angles.
import ./direction { Direction }
import ./units { Angle, Degrees, Picoseconds }

pub type BoardCount = Int where 1 <= it <= 10_000, "has to be from 1 to 10,000"
pub type Tolerance = Degrees where 0 <= it <= 360, "has to be from 0 to 360"
pub type Budget = Picoseconds where it >= 0, "has to be 0 or more"

// Says whether there's a seed for each board, counting up from the first.
pub fn has_seeds(first_seed: u64, boards: BoardCount) -> Bool {
  first_seed <= u64.max_value() - u64(boards - 1)
}

// `directions` are the route's main ones.
pub data Plan {
  angles: List<Angle>,
  boards: BoardCount,
  first_seed: u64,
  tolerance: Tolerance = 0,
  directions: List<Direction> = [],
  budget: Budget? = none,
} where angles.size > 0, has_seeds(first_seed, boards)

spec fn is_rounded_toward_zero(quotient: Int, dividend: Int, divisor: Int) -> Bool {
  left_over = dividend - quotient * divisor
  if dividend >= 0 { 0 <= left_over < divisor } else { -divisor < left_over <= 0 }
}

// Several boards are spread evenly across the tolerance about an angle. Returns the place of the
// one with this index, counted from 0.
fn Plan.spread_angle(self, angle: Angle, index: Int) -> Degrees {
  require @boards > 1, 0 <= index < @boards

  // No board lies outside the tolerance.
  spec moved = result.units - angle.units
  claim moved.abs() <= @tolerance.units
  claim is_rounded_toward_zero(moved, @tolerance.units * (2 * index - (@boards - 1)), @boards - 1)

  // Division rounds toward zero.
  gaps = @boards - 1
  angle + Degrees.units(@tolerance.units * (2 * index - gaps) / gaps)
}

// In millionths of a degree.
const quarter_turn = 90_000_000

// Says whether turning the route by this angle puts a direction along the warp or the fill.
spec fn lines_up(direction: Direction, angle: Degrees) -> Bool {
  (angle.units + direction.units) % 90_000_000 == 0
}

// Returns the angles from `low` to `high` that line a direction up with the weave.
fn lined_up(direction: Direction, low: Degrees, high: Degrees) -> List<Degrees> {
  require low <= high
  claim every angle in result { low <= angle <= high and lines_up(direction, angle) }
  claim every angle: Degrees {
    if low <= angle <= high and lines_up(direction, angle) { result.has(angle) }
  }

  first = (low + direction).units.ceil_div(quarter_turn)
  last = (high + direction).units.floor_div(quarter_turn)
  angles =
    List.filled_by(last - first + 1, at => Degrees.units((first + at) * quarter_turn) - direction)
  prove every angle: Degrees {
    if low <= angle <= high and lines_up(direction, angle) {
      angles[(angle.units + direction.units) / quarter_turn - first] == angle
    }
  }

  angles
}

// Says whether a board is tried at `tried`, whichever way the route runs.
spec fn Plan.is_placed(self, angle: Angle, index: Int, tried: Degrees) -> Bool {
  tried == angle
    or if @boards == 1 {
      (tried.units - angle.units).abs() == @tolerance.units
    } else {
      tried == @spread_angle(angle, index)
    }
}

// Says whether a board has to be tried at `tried`, for one of the study's angles.
pub spec fn Plan.is_tried(self, angle: Angle, index: Int, tried: Degrees) -> Bool {
  is_within = (tried.units - angle.units).abs() <= @tolerance.units
  @is_placed(angle, index, tried)
    or (is_within and any direction in @directions { lines_up(direction, tried) })
}

// Returns the angles at which a board is tried, each once, lowest first.
pub fn Plan.angles_to_try(self, angle: Angle, index: Int) -> List<Degrees> {
  require 0 <= index < @boards
  claim every tried: Degrees { result.has(tried) == @is_tried(angle, index, tried) }
  claim every at in 1..result.size { result[at - 1] < result[at] }

  // Without a tolerance, the one try is the angle itself.
  claim if @tolerance == 0 { result.size == 1 and result[0] == angle }

  (low, high) = (angle - @tolerance, angle + @tolerance)
  var angles: List<Degrees> = if @boards == 1 {
    [low, angle, high]
  } else {
    [angle, @spread_angle(angle, index)]
  }

  for done, direction in @directions {
    invariant every tried: Degrees {
      angles.has(tried)
        == (@is_placed(angle, index, tried)
          or (low <= tried <= high and any each in @directions[..done] { lines_up(each, tried) }))
    }

    angles += lined_up(direction, low, high)
  }

  angles.sort()
  angles.dedup()
  angles
}
