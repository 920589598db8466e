// The angles that a study tries.
import ./units { Angle, Degrees, degrees_text, read_angle }

// FROM:TO:BY as it was given, which may make no sense.
pub data Range { from: Angle, to: Angle, by: Angle }

pub Range is Shown {
  fn text(self) -> Text {
    "{degrees_text(@from)}:{degrees_text(@to)}:{degrees_text(@by)}"
  }
}

pub Range is FromText {
  misfit = "has to be FROM:TO:BY in degrees, each from -360 to 360 with at most 6 decimal places"

  fn read(text: Str) -> Range? {
    [from, to, by] = text.split(':').list() else return none
    Range { from: try read_angle(from), to: try read_angle(to), by: try read_angle(by) }
  }
}

pub type Sweep = Range
  where it.by > 0, "BY has to be above 0",
    it.from <= it.to, "FROM can't be more than TO",
    it.to.units - it.from.units < 1000 * it.by.units, "can't give more than 1,000 angles"

// Returns FROM, FROM + BY and so on, up to and including TO.
pub fn angles(sweep: Sweep) -> List<Angle> {
  claim 1 <= result.size <= 1000
  claim every index, angle in result { angle.units == sweep.from.units + index * sweep.by.units }
  claim result[result.size - 1] <= sweep.to < result[result.size - 1] + sweep.by

  count = (sweep.to.units - sweep.from.units) / sweep.by.units + 1
  List.filled_by(count, index => Degrees.units(sweep.from.units + index * sweep.by.units))
}

expect angles(Range { from: 0.1, to: 0.7, by: 0.2 }) == [0.1, 0.3, 0.5, 0.7]
expect angles(Range { from: -0.5, to: 2, by: 1 }) == [-0.5, 0.5, 1.5]
expect angles(Range { from: 3, to: 3, by: 360 }) == [3]
