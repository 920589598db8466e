// The dielectric constant of a mixture of glass and resin.
import ./weave { Share, whole_share }

pub type Ratio = Decimal(6)

// A dielectric constant. Nothing has one below a vacuum's, and the upper limit keeps a step's delay
// within 64 bits.
pub type Dk = Ratio where 1 <= it <= 1000, "has to be from 1 to 1000"

// Either one may be the higher.
pub data Laminate { glass: Dk, resin: Dk }

// Returns the mean of the two constants, weighted by volume, to the nearest millionth.
pub fn Laminate.local_dk(self, glass_share: Share) -> Dk {
  claim min(@glass, @resin) <= result <= max(@glass, @resin)
  claim if glass_share == 0 { result == @resin }
  claim if glass_share == whole_share { result == @glass }

  // It's as far from the resin's toward the glass's as the share says.
  spec rise = (@glass.units - @resin.units) * glass_share
  claim ((result.units - @resin.units) * 1_000_000 - rise).abs() <= 500_000

  weighted = @glass.units * glass_share + @resin.units * (whole_share - glass_share)
  Ratio.units((weighted + whole_share / 2) / whole_share)
}

expect Laminate { glass: 6, resin: 3 }.local_dk(250_000) == 3.75
expect Laminate { glass: 3.7, resin: 10 }.local_dk(500_000) == 6.85
expect Laminate { glass: 2, resin: 1.999999 }.local_dk(600_000) == 2
