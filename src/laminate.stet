// The dielectric constant of a mixture of glass and resin.
import ./weave { Cloth, Share, whole_share }

pub type Ratio = Decimal(6)

// A dielectric constant. Nothing has one below a vacuum's, and the upper limit keeps a step's delay
// within 64 bits.
pub type Dk = Ratio where 1 <= it <= 1000, "has to be from 1 to 1000"

// Says whether some mixture of this glass and resin has this constant.
pub fn is_mixture(dk: Dk, glass: Dk, resin: Dk) -> Bool {
  min(glass, resin) <= dk <= max(glass, resin)
}

// The glass or the resin may be the higher. `overall` is a datasheet's constant for the whole
// laminate. Without one, the cloth alone decides how much glass there is.
pub data Laminate { glass: Dk, resin: Dk, overall: Dk? = none }
  where is_mixture(overall else resin, glass, resin)

// A mean share of glass, as a numerator and a denominator.
spec fn own_mean(cloth: Cloth) -> (Int, Int) {
  (2 * cloth.bundle_width.units, 3 * cloth.pitch.units)
}

spec fn Laminate.wanted_mean(self, overall: Dk) -> (Int, Int) {
  if @glass > @resin {
    (overall.units - @resin.units, @glass.units - @resin.units)
  } else {
    (@resin.units - overall.units, @resin.units - @glass.units)
  }
}

// Says whether `scaled` is `share` times `wanted` over `own`, to the nearest whole number with
// halves up, or all glass if that's more.
spec fn is_scaled(share: Share, scaled: Share, wanted: (Int, Int), own: (Int, Int)) -> Bool {
  doubled = 2 * share * wanted.0 * own.1
  divisor = wanted.1 * own.0
  (2 * scaled - 1) * divisor <= doubled
    and (doubled < (2 * scaled + 1) * divisor or scaled == whole_share)
}

// Says whether the overall constant is just what this cloth averages anyway.
pub spec fn Laminate.has_own_mean(self, cloth: Cloth) -> Bool {
  @overall is some(overall)
    and (overall.units - @resin.units) * 3 * cloth.pitch.units
      == (@glass.units - @resin.units) * 2 * cloth.bundle_width.units
}

// Says whether this share, once it's scaled and rounded, is more than all glass.
pub spec fn Laminate.asks_too_much(self, cloth: Cloth, share: Share) -> Bool {
  overall = @overall else return false
  (wanted, own) = (@wanted_mean(overall), own_mean(cloth))
  @glass != @resin and 2 * share * wanted.0 * own.1 >= 2_000_001 * wanted.1 * own.0
}

// `loses_glass` says that the share would have been more than all glass.
pub data Scaled { share: Share, loses_glass: Bool = false }

// Scales the cloth's share of glass at one place, by the mean share that `overall` calls for over
// the cloth's own mean.
pub fn Laminate.scaled_share(self, cloth: Cloth, share: Share) -> Scaled {
  claim if @overall is some(given) and @glass != @resin {
    is_scaled(share, result.share, @wanted_mean(given), own_mean(cloth))
  } else {
    result.share == share
  }

  claim result.loses_glass == @asks_too_much(cloth, share)

  // Asking for the cloth's own mean changes nothing, and no glass appears where the cloth has none.
  claim if @has_own_mean(cloth) { result.share == share and not result.loses_glass }
  claim if share == 0 { result.share == 0 }
  claim never panics

  overall = @overall else return Scaled { share }

  // Any amount of glass gives the same constant.
  if @glass == @resin { return Scaled { share } }

  // A lens fills 2/3 of its box, so the cloth's own mean is 2/3 of its bundle width over its pitch.
  dividend = i128(share) * (overall.units - @resin.units).abs() * 3 * cloth.pitch.units
  divisor = i128((@glass.units - @resin.units).abs()) * 2 * cloth.bundle_width.units
  scaled = (dividend + divisor / 2) / divisor

  // No place can be more than all glass, so what doesn't fit is left out.
  Scaled { share: Int(min(scaled, whole_share)), loses_glass: scaled > whole_share }
}

// Returns the mean of the two constants, weighted by volume, to the nearest millionth.
pub fn Laminate.local_dk(self, glass_share: Share) -> Dk {
  claim min(@glass, @resin) <= result <= max(@glass, @resin)
  claim if glass_share == 0 { result == @resin }
  claim if glass_share == whole_share { result == @glass }

  // It's as far from the resin's toward the glass's as the share says.
  spec rise = (@glass.units - @resin.units) * glass_share
  claim ((result.units - @resin.units) * 1_000_000 - rise).abs() <= 500_000

  weighted = @glass.units * glass_share + @resin.units * (whole_share - glass_share)
  Ratio.units((weighted + whole_share / 2) / whole_share)
}

expect Laminate { glass: 6, resin: 3 }.local_dk(250_000) == 3.75
expect Laminate { glass: 3.7, resin: 10 }.local_dk(500_000) == 6.85
expect Laminate { glass: 2, resin: 1.999999 }.local_dk(600_000) == 2
