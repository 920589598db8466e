const mm = 1e6
const straight = Cloth { pitch: 0.5, bundle_width: 0.3, wander: 0 }

type Percent = Int where 1 <= it <= 100
type Place = Int where -10_000_000_000 <= it <= 10_000_000_000

// Returns a cloth with a pitch of 0.5 mm. Its other sizes are percentages of that.
fn cloth_of(bundle_width: Percent, wander: Percent) -> Cloth {
  Cloth {
    pitch: 0.5,
    bundle_width: Millimeters.units(bundle_width * 5000),
    wander: Millimeters.units(wander * 5000),
  }
}

test "a crossing is all glass, a window has none, and one bundle is half" (seed: u64) {
  weave = Weave(straight, seed)
  crossing = vec2(weave.centerline(:fill, 3, 0.0), weave.centerline(:warp, -2, 0.0))
  expect weave.glass_share(crossing, 0.0001) == 1_000_000
  expect weave.glass_share(crossing + vec2(0.25 * mm, 0.0), 0.0001) == 500_000
  expect weave.glass_share(crossing + vec2(0.0, 0.25 * mm), 0.0001) == 500_000
  expect weave.glass_share(crossing + vec2(0.25 * mm, 0.25 * mm), 0.0001) == 0
}

test "a trace that's a pitch wide sees the same glass everywhere" (seed: u64, x: Place, y: Place) {
  // A lens fills two thirds of its width, and 2/3 * 0.3 / 0.5 is 0.4.
  expect Weave(straight, seed).glass_share(vec2(F64(x), F64(y)), 0.5) == 400_000
}

test "bundles that pile up under part of a trace don't fill in for the rest of it" {
  // Here the bundles at 6.2, 6.5, 6.8 and 7.1 mm overlap, and those beyond them are further apart.
  weave = Weave(cloth_of(100, 100), 1)
  strips = List.filled_by(1000, at => {
    weave.fullness(:warp, vec2(0.0, (6.5 + (F64(at) + 0.5) / 1000.0) * mm), 0.001)
  })

  expect weave.fullness(:warp, vec2(0.0, 7.0 * mm), 1).is_near(strips.sum() / 1000.0, 1e-5)
}

// Probes the thickness at many points, and looks at far more bundles than can be in reach.
fn probed_fullness(weave: Weave, thread: Thread, along: F64, across: F64, width: F64) -> F64 {
  nearest = (across / (0.5 * mm)).round().to_int() else panic("it's on the board")
  centers = List.filled_by(17, at => weave.centerline(thread, nearest - 8 + at, along))
  var total = 0.0
  for probe in 0..2000 {
    at = across + ((F64(probe) + 0.5) / 2000.0 - 0.5) * width
    var thickness = 0.0
    for center in centers {
      u = (at - center) / (F64(weave.cloth.bundle_width.units) / 2.0)
      if u.abs() < 1.0 { thickness += 1.0 - u * u }
    }

    total += min(thickness, 1.0)
  }

  total / 2000.0
}

test "the share of glass matches a count of many probes" (
  seed: u64,
  bundle_width: Percent,
  wander: Percent,
  width: Percent,
  x: Place,
  y: Place,
) {
  weave = Weave(cloth_of(bundle_width, wander), seed)
  patch = Millimeters.units(width * 10_000)
  warp = probed_fullness(weave, :warp, F64(x), F64(y), F64(patch.units))
  fill = probed_fullness(weave, :fill, F64(y), F64(x), F64(patch.units))
  share = F64(weave.glass_share(vec2(F64(x), F64(y)), patch)) / 1e6
  expect share.is_near((warp + fill) / 2.0, 1e-4)
}

// Only wide bundles that wander far can pile up.
type MostPercent = Int where 70 <= it <= 100

test "even in crowded cloth, a trace's glass is the mean of its two halves'" (
  seed: u64,
  bundle_width: MostPercent,
  wander: MostPercent,
  width: Percent,
  thread: Thread,
  x: Place,
  y: Place,
) {
  weave = Weave(cloth_of(bundle_width, wander), seed)
  center = vec2(F64(x), F64(y))
  half = Millimeters.units(width * 10_000)
  aside = thread.along_and_across(vec2(0.0, F64(half.units) / 2.0))
  halves =
    weave.fullness(thread, center - aside, half) + weave.fullness(thread, center + aside, half)
  expect weave.fullness(thread, center, half * 2).is_near(halves / 2.0, 1e-9)
}

test "bundles wander smoothly, within the limit, and never cross" (
  seed: u64,
  wander: Percent,
  thread: Thread,
  bundle: i16,
  along: Place,
) {
  weave = Weave(cloth_of(60, wander), seed)
  limit = F64(weave.cloth.wander.units)
  here = weave.centerline(thread, bundle, F64(along))
  expect here.is_near(Weave(straight, seed).centerline(thread, bundle, F64(along)), limit + 1e-3)
  expect weave.centerline(thread, bundle, F64(along) + 0.005 * mm).is_near(here, limit / 400.0)
  expect weave.centerline(thread, Int(bundle) + 1, F64(along)) > here
}

test "a bundle uses much of its room to wander" {
  weave = Weave(cloth_of(60, 10), each(u64(0), 1, 2))
  thread = each(Thread.all)
  track = List.filled_by(200, at => weave.centerline(thread, 0, F64(at) * mm)).sorted_by(y => y)
  expect track[199] - track[0] > 0.05 * mm
}

// Returns how far a bundle is from its straight line, every millimeter for 400 mm.
fn strays(seed: u64, thread: Thread, bundle: Int) -> List<F64> {
  weave = Weave(cloth_of(60, 10), seed)
  line = Weave(straight, seed).centerline(thread, bundle, 0.0)
  List.filled_by(400, at => weave.centerline(thread, bundle, F64(at) * mm) - line)
}

test "each seed, each layer and each distant bundle wanders in its own way" (
  seed: u64,
  bundle: i16,
) {
  usual = strays(seed, :warp, bundle)
  others = [
    strays(seed +% 1, :warp, bundle),
    strays(seed, :fill, bundle),
    strays(seed, :warp, Int(bundle) + 30),
  ]

  // Somewhere, they differ by half of the 0.05 mm that a bundle may stray.
  for other in others {
    expect List.filled_by(400, at => (other[at] - usual[at]).abs()).any(gap => gap > 0.025 * mm)
  }
}

test "seeds put the cloth in every part of a pitch" {
  var tenths = Set<Int>()
  for seed in 0..100 {
    offset = Weave(straight, u64(seed)).centerline(:warp, 0, 0.0)
    tenths.add((offset / (0.05 * mm)).floor().to_int() else panic("it's finite"))
  }

  expect tenths.keys().sorted() == [0, 1, 2, 3, 4, 5, 6, 7, 8, 9]
}

test "where the warp lies says nothing about the fill" {
  var quarters = Set<(Int, Int)>()
  for seed in 0..200 {
    weave = Weave(straight, u64(seed))
    places = Thread.all.map(thread => {
      offset = weave.centerline(thread, 0, 0.0)
      (offset / (0.125 * mm)).floor().to_int() else panic("it's finite")
    })

    quarters.add((places[0], places[1]))
  }

  expect quarters.size == 16
}
