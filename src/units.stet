// Lengths are typed in millimeters and counted in whole nanometers, so that they add up exactly.

pub type Millimeters = Decimal(6)

// The limit of 10 m keeps a step's delay within 64 bits.
pub type Length = Millimeters where 0 < it <= 10_000, "has to be above 0 and at most 10000 mm"
pub type Coordinate = Millimeters where -10_000 <= it <= 10_000

pub type Nanometers = Int
pub type Femtoseconds = Int

// Three decimal places hold a number of femtoseconds exactly.
pub type Picoseconds = Decimal(3)

// A study's angles are counted in whole millionths of a degree, so that they add up exactly too.
pub type Degrees = Decimal(6)
pub type Angle = Degrees where -360 <= it <= 360

// Returns a length as a number of millimeters, with only the decimal places that it needs.
pub fn millimeters_text(length: Nanometers) -> Text {
  Millimeters.units(length).text().without_trailing_zeros()
}

pub fn read_angle(text: Str) -> Angle? { Angle.of(try Degrees.read(text)) }

pub fn degrees_text(angle: Degrees) -> Text { angle.text().without_trailing_zeros() }

expect degrees_text(-0.5) == "-0.5" and degrees_text(0) == "0" and degrees_text(360) == "360"
expect millimeters_text(25_000) == "0.025"
expect millimeters_text(100_000_000) == "100"
