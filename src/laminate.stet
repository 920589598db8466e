// The dielectric constant of a mixture of glass and resin.
import ./weave { Cloth, Share, whole_share }

pub type Ratio = Decimal(6)

// A dielectric constant. Nothing has one below a vacuum's, and the upper limit keeps a step's delay
// within 64 bits.
pub type Dk = Ratio where 1 <= it <= 1000, "has to be from 1 to 1000"

// Says whether some mixture of this glass and resin has this constant.
pub fn is_mixture(dk: Dk, glass: Dk, resin: Dk) -> Bool {
  min(glass, resin) <= dk <= max(glass, resin)
}

// The glass or the resin may be the higher. `overall` is a datasheet's constant for the whole
// laminate. Without one, the cloth alone decides how much glass there is.
pub data Laminate { glass: Dk, resin: Dk, overall: Dk? = none }
  where is_mixture(overall else resin, glass, resin)

// What lies under one leg in one step. No place can be more than all glass, so if the laminate asks
// for more there, the rest is left out of `dk`, and `loses_glass` says so.
pub data Mixture { dk: Dk, loses_glass: Bool }

spec data Fraction { numerator: Int, denominator: Int }

// The mean share of glass that the cloth has by itself.
spec fn own_mean(cloth: Cloth) -> Fraction {
  Fraction { numerator: 2 * cloth.bundle_width.units, denominator: 3 * cloth.pitch.units }
}

// The mean share of glass that gives this overall constant.
spec fn Laminate.wanted_mean(self, overall: Dk) -> Fraction {
  if @glass > @resin {
    Fraction { numerator: overall.units - @resin.units, denominator: @glass.units - @resin.units }
  } else {
    Fraction { numerator: @resin.units - overall.units, denominator: @resin.units - @glass.units }
  }
}

// A share times the wanted mean over the cloth's own, before it's rounded.
spec fn Laminate.exactly_scaled(self, overall: Dk, cloth: Cloth, share: Share) -> Fraction {
  (wanted, own) = (@wanted_mean(overall), own_mean(cloth))
  Fraction {
    numerator: share * wanted.numerator * own.denominator,
    denominator: wanted.denominator * own.numerator,
  }
}

// Halves round up, so a fraction rounds to more than `whole` just if it's at least half more.
spec fn Fraction.rounds_above(self, whole: Int) -> Bool {
  2 * @numerator >= (2 * whole + 1) * @denominator
}

spec fn Fraction.rounds_to(self, whole: Int) -> Bool {
  @rounds_above(whole - 1) and not @rounds_above(whole)
}

// Says whether the overall constant is just what this cloth averages anyway.
pub spec fn Laminate.has_own_mean(self, cloth: Cloth) -> Bool {
  @overall is some(overall)
    and (overall.units - @resin.units) * 3 * cloth.pitch.units
      == (@glass.units - @resin.units) * 2 * cloth.bundle_width.units
}

// Says whether this share, once it's scaled and rounded, is more than all glass, which is a million
// millionths.
pub spec fn Laminate.asks_too_much(self, cloth: Cloth, share: Share) -> Bool {
  overall = @overall else return false
  @glass != @resin and @exactly_scaled(overall, cloth, share).rounds_above(1_000_000)
}

// Returns the mixture at a place where the cloth has this share of glass.
pub fn Laminate.mixture(self, cloth: Cloth, share: Share) -> Mixture {
  claim result.dk == @local_dk(min(@scaled_share(cloth, share), 1_000_000))
  claim result.loses_glass == @asks_too_much(cloth, share)

  // Asking for the cloth's own mean changes nothing.
  claim if @has_own_mean(cloth) { result.dk == @local_dk(share) and not result.loses_glass }
  claim never panics

  scaled = @scaled_share(cloth, share)
  if scaled > whole_share { return Mixture { dk: @glass, loses_glass: true } }
  Mixture { dk: @local_dk(scaled), loses_glass: false }
}

// Scales the cloth's share of glass at one place, by the mean share that `overall` calls for over
// the cloth's own mean. The result is in millionths, and may be more than all glass.
fn Laminate.scaled_share(self, cloth: Cloth, share: Share) -> Size {
  claim if @overall is some(given) and @glass != @resin {
    @exactly_scaled(given, cloth, share).rounds_to(result)
  } else {
    result == share
  }

  claim if @has_own_mean(cloth) { result == share }

  // No glass appears where the cloth has none.
  claim if share == 0 { result == 0 }
  claim never panics

  overall = @overall else return share

  // Any amount of glass gives the same constant.
  if @glass == @resin { return share }

  // A lens fills 2/3 of its box, so the cloth's own mean is 2/3 of its bundle width over its pitch.
  dividend = i128(share) * (overall.units - @resin.units).abs() * 3 * cloth.pitch.units
  divisor = i128((@glass.units - @resin.units).abs()) * 2 * cloth.bundle_width.units
  Int((dividend + divisor / 2) / divisor)
}

// Returns the mean of the two constants, weighted by volume, to the nearest millionth.
fn Laminate.local_dk(self, glass_share: Share) -> Dk {
  claim min(@glass, @resin) <= result <= max(@glass, @resin)
  claim if glass_share == 0 { result == @resin }
  claim if glass_share == whole_share { result == @glass }

  // It's as far from the resin's toward the glass's as the share says.
  spec rise = (@glass.units - @resin.units) * glass_share
  claim ((result.units - @resin.units) * 1_000_000 - rise).abs() <= 500_000

  weighted = @glass.units * glass_share + @resin.units * (whole_share - glass_share)
  Ratio.units((weighted + whole_share / 2) / whole_share)
}

expect Laminate { glass: 6, resin: 3 }.local_dk(250_000) == 3.75
expect Laminate { glass: 3.7, resin: 10 }.local_dk(500_000) == 6.85
expect Laminate { glass: 2, resin: 1.999999 }.local_dk(600_000) == 2
