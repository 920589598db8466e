// The pair as a transmission line: two thin traces, midway between two planes.
import math { pi }
import ./laminate { Dk }
import ./units { Length }

const light_meters_per_second = 299_792_458.0

// A quarter of the impedance of free space, which textbooks round to 30 pi.
const quarter_vacuum_ohms = 376.730313 / 4.0

// `spacing` is the gap between the traces' edges, and `planes` the distance between the planes.
pub data Stripline { width: Length, spacing: Length, planes: Length }

// Returns the distance from the pair's centerline to either trace's, in nanometers.
pub fn Stripline.leg_offset(self) -> F64 { F64(@width.units + @spacing.units) / 2.0 }

// Returns the odd-mode impedance that each leg would have in a vacuum, by Cohn's exact formula in
// "Shielded Coupled-Strip Transmission Line" (1955). The differential impedance is twice that.
pub fn Stripline.vacuum_ohms(self) -> F64 {
  scale = pi / (2.0 * F64(@planes.units))
  inner = scale * F64(@width.units)
  gap = scale * F64(@spacing.units)
  outer = inner + gap
  modulus = inner.tanh() / outer.tanh()

  // The complementary modulus is the root of 1 - modulus^2. It's found as a logarithm, since that
  // subtraction would give 0 for a trace that's much wider than the planes are apart.
  ratio = 2.0 * (-2.0 * gap).expm1() / ((1.0 + (-2.0 * inner).exp()) * (-2.0 * outer).expm1())
  log_complement = ((ratio * (1.0 + modulus)).ln() - 2.0 * inner) / 2.0
  quarter_vacuum_ohms * elliptic_k(modulus.ln()) / elliptic_k(log_complement)
}

// Returns the complete elliptic integral of the first kind, given the logarithm of the
// complementary modulus.
fn elliptic_k(log_complement: F64) -> F64 {
  if log_complement < -20.0 { return (4.0).ln() - log_complement }

  // From e^-20 up, the arithmetic-geometric mean has settled after this many rounds.
  var arithmetic = 1.0, geometric = log_complement.exp()
  for _ in 0..10 {
    product = arithmetic * geometric
    arithmetic = (arithmetic + geometric) / 2.0
    geometric = product.sqrt()
  }

  pi / (2.0 * arithmetic)
}

// Returns a leg's impedance in a dielectric.
pub fn ohms(vacuum_ohms: F64, dk: Dk) -> F64 { vacuum_ohms / F64(dk).sqrt() }

// A delay per length, in femtoseconds per meter.
pub type Slowness = Int where 3_000_000 <= it <= 110_000_000

pub fn slowness(dk: Dk) -> Slowness {
  // Light takes 3,335,640.95198 fs to go a meter in a vacuum.
  claim (F64(result) - 3_335_640.95198 * F64(dk).sqrt()).abs() <= 0.501

  (F64(dk).sqrt() * 1e15 / light_meters_per_second).round().to_int(3_000_000, 110_000_000)
    else panic("a dielectric constant is from 1 to 1000")
}
