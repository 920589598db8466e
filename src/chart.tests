import ./profile { Stretch }

// Two columns over 2 mm. The first holds values from 0 to 4, and the second only 10.
fn sample_profile() -> Profile {
  var profile = Profile(Stretch { from: 0, to: 2_000_000 }, 2)
  profile.add(Stretch { from: 0, to: 1_000_000 }, 0.0, 4.0)
  profile.add(Stretch { from: 1_000_000, to: 2_000_000 }, 10.0, 10.0)
  profile
}

const sample_chart = Chart {
  frame: Frame { left: 100.0, top: 50.0, width: 200.0, height: 100.0 },
  values: Axis { low: 0.0, high: 10.0 },
}

test "a line passes through its values, as the ticks label them" {
  profile = sample_profile()
  svg = sample_chart.draw([Series { class: "p", profile }], none).into_text()
  expect svg.contains("<polyline class='line p' points='150.0,130.0 250.0,50.0'/>")
  expect svg.contains("<polyline class='grid' points='100.0,130.0 300.0,130.0'/>")
  expect svg.contains("<text class='tick end' x='94.0' y='134.0'>2</text>")
  expect svg.contains("<text class='tick middle' x='250.0' y='165.0'>1.5</text>")
}

test "a band runs from each column's lowest value to its highest" {
  profile = sample_profile()
  ripple: Nanometers? = each(none, some(1))
  svg = sample_chart.draw([Series { class: "n", profile }], ripple).into_text()
  expect svg.contains("class='band n' points='150.0,110.0 250.0,50.0 250.0,50.0 150.0,150.0'")
}

test "the axis holds every value" {
  profile = sample_profile()
  values = value_axis([Series { class: "p", profile }], 1.0)
  expect -1.0 < values.low < 0.0 and 10.0 < values.high < 11.0
}
