// The glass cloth: where its bundles lie, and how much of the laminate they fill at each place.
//
// Positions here are in nanometers, in the cloth's own axes.
import random
import vectors { Vec2, vec2 }
import extra/perlin
import ./units { Length, Millimeters }

// A bundle's centerline makes one swing in about this many pitches.
const pitches_per_swing = 40.0

// Neighbors pull each other along, so about this many bundles swing together. With much fewer, they
// could cross.
const bundles_per_swing = 10.0

// `wander` is the furthest that a centerline strays from a straight line.
pub data Cloth { pitch: Length, bundle_width: Length, wander: Millimeters }
  where bundle_width <= pitch, 0 <= wander <= pitch

// The warp's bundles run along x, and the fill's along y.
pub type Thread = warp | fill

// One layer of bundles that run side by side. With no wander, bundle 0 would lie at `offset`.
type Layer { offset: F64, noise: perlin.Noise }

pub type Weave { pub readonly cloth: Cloth, pub readonly seed: u64, warp: Layer, fill: Layer }

// Lays the cloth of one board. The seed chooses where it falls, as well as how it wanders.
pub fn Weave.new(cloth: Cloth, seed: u64) -> Weave {
  var rng = random.new(seed)
  warp = random_layer(cloth, edit rng)
  fill = random_layer(cloth, edit rng)
  Weave { cloth, seed, warp, fill }
}

fn random_layer(cloth: Cloth, edit rng: random.Rng) -> Layer {
  Layer {
    offset: rng.float() * F64(cloth.pitch.units),
    noise: perlin.Noise { grid_spacing: 1.0, seed: u64(rng.below(1 << 62)) },
  }
}

fn Weave.layer(self, thread: Thread) -> Layer {
  match thread {
    :warp => @warp
    :fill => @fill
  }
}

// Converts x and y to the distances along and across this thread's bundles, or back again.
pub fn Thread.along_and_across(self, point: Vec2<F64>) -> Vec2<F64> {
  match self {
    :warp => point
    :fill => vec2(point.y, point.x)
  }
}

// Returns how far across the cloth a bundle's centerline is, at this distance along it.
pub fn Weave.centerline(self, thread: Thread, bundle: Int, along: F64) -> F64 {
  layer = @layer(thread)
  pitch = F64(@cloth.pitch.units)
  swing = layer.noise.sample(along / (pitch * pitches_per_swing), F64(bundle) / bundles_per_swing)
  layer.offset + F64(bundle) * pitch + swing * F64(@cloth.wander.units)
}

// Returns the first and last of the bundles that can come within `radius` of `across`.
pub fn Weave.bundles_near(self, thread: Thread, across: F64, radius: F64) -> (Int, Int) {
  pitch = F64(@cloth.pitch.units)
  middle = across - @layer(thread).offset
  reach = radius + F64(@cloth.bundle_width.units) / 2.0 + F64(@cloth.wander.units)
  first = ((middle - reach) / pitch).ceil().to_int() else panic("the place is on the board")
  last = ((middle + reach) / pitch).floor().to_int() else panic("the place is on the board")
  (first, last)
}

// A share of the laminate, in millionths.
pub const whole_share = 1_000_000
pub type Share = Int where 0 <= it <= whole_share

// Returns the share of glass in the square patch of side `width` around `center`. Each layer of
// bundles takes half of the laminate's thickness, so only a crossing can be all glass.
pub fn Weave.glass_share(self, center: Vec2<F64>, width: Length) -> Share {
  share = (@fullness(:warp, center, width) + @fullness(:fill, center, width)) / 2.0
  (share * F64(whole_share)).round().to_int(0, whole_share)
    else panic("a layer's fullness is from 0 to 1")
}

// Returns how much of one layer's thickness is glass, from 0 to 1, averaged across the patch.
fn Weave.fullness(self, thread: Thread, center: Vec2<F64>, width: Length) -> F64 {
  place = thread.along_and_across(center)
  radius = F64(width.units) / 2.0
  half_bundle = F64(@cloth.bundle_width.units) / 2.0
  (first, last) = @bundles_near(thread, place.y, radius)
  var area = 0.0, previous = F64.infinity(), overlap = false
  for bundle in first..=last {
    distance = place.y - @centerline(thread, bundle, place.x)
    area += lens_area((distance - radius) / half_bundle, (distance + radius) / half_bundle)
    if previous - distance < 2.0 * half_bundle { overlap = true }
    previous = distance
  }

  // Bundles that wander into each other can't do more than fill their layer.
  if overlap { area -= @overflow(thread, place, radius) }

  // Rounding can leave a full layer just above 1.
  min(area * half_bundle / (2.0 * radius), 1.0)
}

// Returns the area of the glass that doesn't fit in its layer, within `radius` across from `place`.
// It's in the units of `lens_area`, and goes from one bundle's edge to the next.
fn Weave.overflow(self, thread: Thread, place: Vec2<F64>, radius: F64) -> F64 {
  half_bundle = F64(@cloth.bundle_width.units) / 2.0
  var area = 0.0, from = -radius
  while from < radius {
    // Looking no more than a pitch ahead keeps each search to a few bundles.
    var to = min(from + F64(@cloth.pitch.units), radius), pile = Pile {}
    (first, last) = @bundles_near(thread, place.y + (from + to) / 2.0, (to - from) / 2.0)
    for bundle in first..=last {
      center = @centerline(thread, bundle, place.x) - place.y
      if from < center - half_bundle {
        to = min(to, center - half_bundle)
      } else if from < center + half_bundle {
        to = min(to, center + half_bundle)
        pile.add((center - from) / half_bundle)
      }
    }

    area += pile.overflow((to - from) / half_bundle)
    from = to
  }

  area
}

// Lenses that lie on top of each other: how many, and the sums of their centers and of the squares.
type Pile { count: F64 = 0.0, sum: F64 = 0.0, squares: F64 = 0.0 }

fn Pile.add(edit self, center: F64) {
  @count += 1.0
  @sum += center
  @squares += center * center
}

// Returns the area of the pile that's above a thickness of 1, from 0 to `end`. Parabolas add up to
// a parabola, so that part is a lens too, around the mean of their centers.
fn Pile.overflow(self, end: F64) -> F64 {
  if @count < 2.0 { return 0.0 }

  middle = @sum / @count
  height = @count - (@squares - @sum * middle) - 1.0
  if height <= 0.0 { return 0.0 }

  half_width = (height / @count).sqrt()
  height * half_width * lens_area(-middle / half_width, (end - middle) / half_width)
}

// A bundle's cross-section is a lens, whose thickness is 1 - u^2 for u from -1 to 1. Returns the
// area of the part between `from` and `to`.
fn lens_area(from: F64, to: F64) -> F64 {
  low = from.clamp(-1.0, 1.0)
  high = to.clamp(-1.0, 1.0)

  // The integral is factored, so that rounding can't make it negative.
  (high - low) * (1.0 - (low * low + low * high + high * high) / 3.0)
}
