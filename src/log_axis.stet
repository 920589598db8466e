// A logarithmic axis for sizes of skew, which shows small ones apart beside large ones.
import ./units { Femtoseconds }

// It runs from 10^`low` to 10^`high` femtoseconds. 0 has no logarithm, so if it's needed, it has a
// place of its own under them.
pub data LogAxis { low: Int, high: Int, has_zero: Bool } where low < high

// `fraction` is how far along the axis it is, from 0 to 1.
pub data Mark { fraction: F64, label: Text }

// These are fractions of the axis.
const margin = 0.04
const zero_gap = 0.1

// Returns an axis of whole decades that holds these sizes.
pub fn holding(sizes: [Femtoseconds]) -> LogAxis {
  positive = sizes.filter(size => size > 0)
  low = digit_count(positive.min() else 1) - 1
  high = digit_count((positive.max() else 1) - 1)
  LogAxis { low, high: max(high, low + 1), has_zero: sizes.has(0) }
}

fn digit_count(number: Int) -> Int { "{number}".size }

// Returns how far along the axis a size is, from 0 to 1.
pub fn LogAxis.fraction(self, size: Femtoseconds) -> F64 {
  if size == 0 { margin } else { @fraction_of_power(F64(size).log10()) }
}

fn LogAxis.fraction_of_power(self, power: F64) -> F64 {
  start = if @has_zero { margin + zero_gap } else { margin }
  start + (1.0 - margin - start) * (power - F64(@low)) / F64(@high - @low)
}

// Returns a mark for each power of ten, in picoseconds, and for 2 and 5 times it if there's room.
pub fn LogAxis.marks(self) -> List<Mark> {
  var marks = List<Mark>()
  if @has_zero { marks.push(Mark { fraction: @fraction(0), label: "0" }) }
  for power in @low..=@high {
    for digit in [1, 2, 5] {
      if digit > 1 and (power == @high or @high - @low > 5) { break }
      fraction = @fraction_of_power(F64(power) + F64(digit).log10())
      marks.push(Mark { fraction, label: number_text(digit, power - 3) })
    }
  }

  marks
}

// Longer numbers wouldn't fit beside a chart.
fn number_text(digit: Int, power: Int) -> Text {
  if power > 6 {
    "{digit}e{power}"
  } else {
    F64.from_decimal(digit, power).to_fixed(max(-power, 0))
  }
}

fn labels(sizes: [Femtoseconds]) -> Text {
  holding(sizes).marks().map(mark => mark.label).join(" ")
}

expect labels([500, 170_000]) == "0.1 0.2 0.5 1 2 5 10 20 50 100 200 500 1000"
expect labels([1000, 0, 10_000]) == "0 1 2 5 10"
expect labels([0]) == "0 0.001 0.002 0.005 0.01"
expect labels([99_999, 10_000_000_001]) == "10 100 1000 10000 100000 1000000 1e7 1e8"
