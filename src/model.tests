// A slow, plain version of the whole calculation, in floats and millimeters, for tests to compare
// the command with. It takes just two things from the program, and their own tests check them:
// where a bundle's centerline is, and the pair's impedance in a vacuum.
import ./stripline { Stripline }
import ./units { Millimeters }
import ./weave { Cloth, Thread, Weave }

pub const light_mm_per_ps = 0.299792458

// Sizes are in microns.
pub data Design {
  pitch: Int,
  bundle_width: Int,
  wander: Int,
  glass: F64,
  resin: F64,
  laminate: F64? = none,
  width: Int,
  spacing: Int,
  planes: Int,
  angle: F64,
  seed: u64,
  step: Int,
  points: List<(Int, Int)>,
}

pub fn readme_design() -> Design {
  Design {
    pitch: 420,
    bundle_width: 250,
    wander: 42,
    glass: 6.1,
    resin: 3.0,
    width: 100,
    spacing: 120,
    planes: 300,
    angle: 1.0,
    seed: 1,
    step: 20,
    points: [(0, 0), (60_000, 0), (75_000, 15_000), (110_000, 15_000)],
  }
}

pub type Microns = Int where 50 <= it <= 1000
pub type Percent = Int where 1 <= it <= 100
pub type Quarters = Int where 4 <= it <= 48
pub type Tenths = Int where -20 <= it <= 20
pub type Corners = List<(Tenths, Tenths)> where it.size <= 3

// What a test generates, to get a design that's valid and quick to walk.
pub data Choices {
  pitch: Microns,
  bundle_width: Percent,
  wander: Percent,
  glass: Quarters,
  resin: Quarters,
  width: Microns,
  spacing: Microns,
  planes: Microns,
  angle: i16,
  seed: u64,
  step: Microns,
  start: (Tenths, Tenths),
  corners: Corners,
}

pub fn Choices.design(self) -> Design {
  var points = List<(Int, Int)>()
  for (x, y) in [@start] + @corners { points.push((x * 100, y * 100)) }

  // No corner is this far out, so the route goes somewhere.
  points.push((2100, 0))
  Design {
    pitch: @pitch,
    bundle_width: (@pitch * @bundle_width).ceil_div(100),
    wander: @pitch * @wander / 100,
    glass: F64(@glass) / 4.0,
    resin: F64(@resin) / 4.0,
    width: @width,
    spacing: @spacing,
    planes: @planes,
    angle: F64(@angle) / 4.0,
    seed: @seed,
    step: @step,
    points,
  }
}

pub type Hundredths = Int where 0 <= it <= 100

// Gives the design a laminate's constant that's this far from its resin's to its glass's.
pub fn Design.with_laminate(self, part: Hundredths) -> Design {
  Design { ..self, laminate: (@resin * F64(100 - part) + @glass * F64(part)) / 100.0 }
}

fn mm(microns: Int) -> F64 { F64(microns) / 1000.0 }
fn exact_mm(microns: Int) -> Millimeters { Millimeters.units(microns * 1000) }
fn whole(number: F64) -> Int { number.round().to_int() else panic("{number} isn't finite") }

pub fn Design.command_line(self) -> Text {
  var words: List<Text> = [
    "--pitch {mm(@pitch)} --bundle-width {mm(@bundle_width)} --wander {mm(@wander)}",
    "--glass {@glass} --resin {@resin}",
    "--width {mm(@width)} --spacing {mm(@spacing)} --planes {mm(@planes)}",
    "--angle {@angle} --seed {@seed} --step {mm(@step)}",
  ]

  if @laminate is some(dk) { words.push("--laminate {dk}") }
  (words + @points.map(((x, y)) => "{mm(x)},{mm(y)}")).join(" ")
}

// Returns how thick the bundles with these centers are together, where they all cover `at`.
fn Design.piled(self, centers: [F64], at: F64) -> F64 {
  var thickness = 0.0
  for center in centers {
    thickness += 1.0 - ((at - center) / (mm(@bundle_width) / 2.0)).powi(2)
  }

  thickness
}

// Returns the place from `edge` to `peak` where these bundles first fill their layer, or else
// `peak`.
fn Design.first_full(self, centers: [F64], edge: F64, peak: F64) -> F64 {
  if @piled(centers, peak) <= 1.0 { return peak }

  var outside = edge, inside = peak
  for _ in 0..40 {
    middle = (outside + inside) / 2.0
    if @piled(centers, middle) >= 1.0 { inside = middle } else { outside = middle }
  }

  inside
}

// Returns the area of glass between two places that the same bundles cover. Their thickness is a
// parabola, cut flat where they fill the layer, so Simpson's rule is exact on each side of that.
fn Design.glass_area(self, centers: [F64], from: F64, to: F64) -> F64 {
  if centers.is_empty() { return 0.0 }

  peak = (centers.sum() / F64(centers.size)).clamp(from, to)
  full_from = @first_full(centers, from, peak)
  full_to = @first_full(centers, to, peak)
  var area = full_to - full_from
  for (left, right) in [(from, full_from), (full_to, to)] {
    for (at, weight) in [(left, 1.0), ((left + right) / 2.0, 4.0), (right, 1.0)] {
      area += (right - left) * weight / 6.0 * @piled(centers, at)
    }
  }

  area
}

// Returns the mean thickness of one layer's glass across a trace, which it cuts at each bundle's
// edges.
fn Design.thickness(self, weave: Weave, thread: Thread, along: F64, across: F64) -> F64 {
  half_bundle = mm(@bundle_width) / 2.0
  nearest = whole(across / mm(@pitch))
  reach = @width / @pitch + 4
  from = across - mm(@width) / 2.0
  to = across + mm(@width) / 2.0
  var centers = List<F64>(), cuts: List<F64> = [from, to]
  for bundle in nearest - reach..=nearest + reach {
    center = weave.centerline(thread, bundle, along * 1e6) / 1e6
    centers.push(center)
    for edge in [center - half_bundle, center + half_bundle] {
      if from < edge < to { cuts.push(edge) }
    }
  }

  cuts.sort_by(cut => cut)
  var area = 0.0
  for at in 1..cuts.size {
    middle = (cuts[at - 1] + cuts[at]) / 2.0
    covering = centers.filter(center => (center - middle).abs() < half_bundle)
    area += @glass_area(covering, cuts[at - 1], cuts[at])
  }

  area / mm(@width)
}

// Returns the mean share of glass that the laminate's constant calls for, over the cloth's own.
fn Design.glass_scale(self) -> F64? {
  dk = try @laminate
  if @glass == @resin { return none }

  wanted = (dk - @resin) / (@glass - @resin)
  wanted / (2.0 / 3.0 * F64(@bundle_width) / F64(@pitch))
}

// `delay` is in picoseconds per millimeter. `glass_left_out` is the share that didn't fit.
pub data Values { dk: F64, ohms: F64, delay: F64, glass_left_out: F64 }

// Returns what a leg meets at this place, which is in the route's own axes.
fn Design.values_at(self, x: F64, y: F64) -> Values {
  cloth = Cloth {
    pitch: exact_mm(@pitch),
    bundle_width: exact_mm(@bundle_width),
    wander: exact_mm(@wander),
  }

  weave = Weave(cloth, @seed)
  line = Stripline {
    width: exact_mm(@width),
    spacing: exact_mm(@spacing),
    planes: exact_mm(@planes),
  }

  turn = @angle.to_radians()
  cloth_x = x * turn.cos() - y * turn.sin()
  cloth_y = x * turn.sin() + y * turn.cos()
  warp = @thickness(weave, :warp, cloth_x, cloth_y)
  fill = @thickness(weave, :fill, cloth_y, cloth_x)
  var asked = (warp + fill) / 2.0
  if @glass_scale() is some(scale) { asked = ((asked * 1e6).round() * scale).round() / 1e6 }

  share = min(asked, 1.0)
  dk = @resin + (@glass - @resin) * share
  Values {
    dk,
    ohms: line.vacuum_ohms() / dk.sqrt(),
    delay: dk.sqrt() / light_mm_per_ps,
    glass_left_out: if @laminate is none { 0.0 } else { asked - share },
  }
}

// `from` and `to` are nanometers from the start of the route.
pub data Piece { from: Int, to: Int, p: Values, n: Values }

pub fn Piece.millimeters(self) -> F64 { F64(@to - @from) / 1e6 }

// Returns the length in nanometers of the segment that ends at this point.
fn Design.length_before(self, at: Int) -> Int {
  whole(mm(@points[at].0 - @points[at - 1].0).hypot(mm(@points[at].1 - @points[at - 1].1)) * 1e6)
}

// Returns every step of the route.
pub fn Design.pieces(self) -> List<Piece> {
  offset = mm(@width + @spacing) / 2.0
  var pieces = List<Piece>(), before = 0
  for at in 1..@points.size {
    (from_x, from_y) = @points[at - 1]
    (to_x, to_y) = @points[at]
    length = @length_before(at)
    heading = F64(to_y - from_y).atan2(F64(to_x - from_x))
    var done = 0
    while done < length {
      next = min(done + @step * 1000, length)
      middle = F64(done + next) / 2e6
      x = mm(from_x) + middle * heading.cos()
      y = mm(from_y) + middle * heading.sin()
      pieces.push(Piece {
        from: before + done,
        to: before + next,
        p: @values_at(x - offset * heading.sin(), y + offset * heading.cos()),
        n: @values_at(x + offset * heading.sin(), y - offset * heading.cos()),
      })

      done = next
    }

    before += length
  }

  pieces
}

// Returns how many picoseconds the command's rounding can move a leg's delay over `length`
// nanometers. It rounds the total to a femtosecond, and each step's share of glass and constant to
// a millionth. A share that's scaled is rounded twice, and the first rounding is scaled with it.
pub fn Design.delay_rounding(self, length: Int) -> F64 {
  roundings = if @glass_scale() is some(scale) { scale + 1.0 } else { 1.0 }
  0.0005 + 1e-12 * F64(length) * ((@glass - @resin).abs() * roundings + 2.0)
}

// Returns how many microns the close-up is across: eight pitches, or three times the pair's width.
pub fn Design.close_up_width(self) -> Int { max(8 * @pitch, 3 * (2 * @width + @spacing)) }

// Returns where the close-up starts and ends, in nanometers along the route. It shows the middle of
// the first of the longest segments.
pub fn Design.close_up(self) -> (Int, Int) {
  var longest = 0, start = 0, before = 0
  for at in 1..@points.size {
    length = @length_before(at)
    if length > longest {
      longest = length
      start = before
    }

    before += length
  }

  shown = min(1000 * @close_up_width(), longest)
  from = start + (longest - shown) / 2
  (from, from + shown)
}
