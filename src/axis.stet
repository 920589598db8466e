// An axis of a plot, with ticks at round numbers.

pub data Axis { low: F64, high: F64 } where low < high
pub data Tick { value: F64, label: Text }

// Returns an axis that holds this range with a margin. A range that's narrower than `least_span`
// is widened, so that a flat line looks flat.
pub fn around(low: F64, high: F64, least_span: F64) -> Axis {
  middle = (low + high) / 2.0
  reach = max(high - low, least_span) * 0.58
  Axis { low: middle - reach, high: middle + reach }
}

// Returns how far along the axis a value is, from 0 to 1.
pub fn Axis.fraction(self, value: F64) -> F64 { (value - @low) / (@high - @low) }

// Returns ticks that are 1, 2 or 5 times a power of ten apart, with at most `gaps` gaps.
pub fn Axis.ticks(self, gaps: Int) -> List<Tick> {
  least_gap = (@high - @low) / F64(gaps)
  exponent = whole(least_gap.log10().floor())
  (digit, power) = [(1, exponent), (2, exponent), (5, exponent)].first_where(
    ((lead, zeros)) => F64.from_decimal(lead, zeros) >= least_gap
  ) else (1, exponent + 1)
  gap = F64.from_decimal(digit, power)
  var ticks = List<Tick>()
  for multiple in whole((@low / gap).ceil())..=whole((@high / gap).floor()) {
    value = F64.from_decimal(multiple * digit, power)
    ticks.push(Tick { value, label: value.to_fixed(max(-power, 0)) })
  }

  ticks
}

fn whole(number: F64) -> Int { number.to_int() else panic("an axis is finite") }

fn labels(low: F64, high: F64, gaps: Int) -> Text {
  Axis { low, high }.ticks(gaps).map(tick => tick.label).join(" ")
}

expect labels(0.0, 100.0, 5) == "0 20 40 60 80 100"
expect labels(-0.13, 0.07, 5) == "-0.10 -0.05 0.00 0.05"
expect labels(41.0, 69.0, 4) == "50 60"
expect around(4.0, 4.0, 0.1).fraction(4.0).is_near(0.5, 1e-9)
