// Lengths are typed in millimeters and counted in whole nanometers, so that they add up exactly.

pub type Millimeters = Decimal(6)

// The limit of 10 m keeps a step's delay within 64 bits.
pub type Length = Millimeters where 0 < it <= 10_000, "has to be above 0 and at most 10000 mm"
pub type Coordinate = Millimeters where -10_000 <= it <= 10_000

pub type Nanometers = Int
pub type Femtoseconds = Int

// Returns a length as a number of millimeters, with only the decimal places that it needs.
pub fn millimeters_text(length: Nanometers) -> Text {
  Millimeters.units(length).text().without_trailing_zeros()
}

expect millimeters_text(25_000) == "0.025"
expect millimeters_text(100_000_000) == "100"
