test "a long step is shared among its columns, and cut off at the ends" {
  var profile = Profile(Stretch { from: 10, to: 14 }, 2)
  profile.add(Stretch { from: 0, to: 2 }, 99.0, 99.0)
  profile.add(Stretch { from: 2, to: 18 }, 2.0, 18.0)
  expect profile.lows() == [10.0, 12.0] and profile.highs() == [12.0, 14.0]
  expect profile.means() == [11.0, 13.0]
}

type Count = Int where 1 <= it <= 40

test "the columns match a nanometer-by-nanometer count" (
  first: (Count, i8),
  rest: List<(Count, i8)>,
  column_count: Count,
) {
  steps = [first] + rest
  var profile = Profile(Stretch { from: 0, to: steps.sum(step => step.0) }, column_count)

  // Each nanometer is listed once for each column, so that the columns take equal shares.
  var values = List<Int>(), at = 0
  for (length, value) in steps {
    profile.add(Stretch { from: at, to: at + length }, F64(value), F64(value))
    values.grow_by(length * column_count, value)
    at += length
  }

  shares = values.chunks(at).map(share => share.sorted())
  expect profile.lows() == shares.map(share => F64(share[0]))
  expect profile.highs() == shares.map(share => F64(share[at - 1]))
  for index, mean in profile.means() {
    expect mean.is_near(F64(shares[index].sum()) / F64(at), 1e-9)
  }
}

test "the trend has the level but not the ripple" {
  var profile = Profile(Stretch { from: 0, to: 100 }, 100)
  for at in 0..100 {
    value = if at % 10 < 5 { 3.0 } else { 5.0 }
    profile.add(Stretch { from: at, to: at + 1 }, value, value)
  }

  expect profile.trend(10)[10..90].all(value => value.is_near(4.0, 1e-9))
}
