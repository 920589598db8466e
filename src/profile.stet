// A quantity along a stretch of the route, gathered into the columns of a plot. That keeps the
// memory and the picture small, however many steps there are, and loses no peak.
import ./units { Nanometers }

// Part of the route, as distances from its start.
pub data Stretch { from: Nanometers, to: Nanometers } where 0 <= from < to

// `sum` is the integral over the column, whose width is 1.
type Column { low: F64 = F64.infinity(), high: F64 = -F64.infinity(), sum: F64 = 0.0 }

pub type Profile { pub readonly stretch: Stretch, columns: List<Column> }

pub fn Profile.new(stretch: Stretch, column_count: Size) -> Profile {
  require column_count > 0

  Profile { stretch, columns: List.filled(column_count, Column {}) }
}

// Adds a step, over which the quantity goes in a straight line from `first` to `last`. Any part
// that's outside the profile's stretch is left out.
pub fn Profile.add(edit self, step: Stretch, first: F64, last: F64) {
  if step.to <= @stretch.from or step.from >= @stretch.to { return }

  // Distances are multiplied by the number of columns, which makes the columns' edges exact.
  width = @stretch.to - @stretch.from
  from = (step.from - @stretch.from) * @columns.size
  to = (step.to - @stretch.from) * @columns.size
  slope = (last - first) / F64(to - from)
  for index in max(from, 0) / width..min(to.ceil_div(width), @columns.size) {
    left = max(from, index * width)
    right = min(to, (index + 1) * width)
    at_left = first + slope * F64(left - from)
    at_right = first + slope * F64(right - from)
    edit column = @columns[index]
    column.low = min(column.low, min(at_left, at_right))
    column.high = max(column.high, max(at_left, at_right))
    column.sum += (at_left + at_right) / 2.0 * F64(right - left) / F64(width)
  }
}

// These three need steps that have covered the whole stretch.
pub fn Profile.lows(self) -> List<F64> { @columns.map(column => column.low) }
pub fn Profile.highs(self) -> List<F64> { @columns.map(column => column.high) }
pub fn Profile.means(self) -> List<F64> { @columns.map(column => column.sum) }

// Returns the means, with a ripple of this period smoothed away by a triangular window.
pub fn Profile.trend(self, period: Nanometers) -> List<F64> {
  count = @columns.size

  // A ripple that's finer than the columns beats against them, so it still takes a few to remove.
  radius = max(F64(period) * F64(count) / F64(@stretch.to - @stretch.from), 3.0)
  List.filled_by(count, center => {
    var sum = 0.0, weights = 0.0
    for index, column in @columns {
      weight = max(radius - F64((index - center).abs()), 0.0)
      sum += weight * column.sum
      weights += weight
    }

    sum / weights
  })
}
