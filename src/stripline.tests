import ./units { Millimeters }

test "a signal goes at the speed of light over the root of the dielectric constant" {
  expect slowness(1) == 3_335_641
  expect slowness(4) == 6_671_282
  expect slowness(1000) == 105_482_229
}

test "four times the dielectric constant halves the impedance" { expect ohms(100.0, 4) == 50.0 }

test "traces that are far apart have a lone stripline's impedance" {
  // Tables give 65.4 ohms for a strip as wide as its planes are apart, and 50 at 1.4424 times that.
  expect Stripline { width: 1, spacing: 100, planes: 1 }.vacuum_ohms().is_near(65.4, 0.05)
  expect Stripline { width: 1.4424, spacing: 100, planes: 1 }.vacuum_ohms().is_near(50.0, 0.01)
}

test "a very wide trace is a pair of parallel plates" {
  expect Stripline { width: 100, spacing: 1, planes: 0.01 }.vacuum_ohms().is_near(0.009418, 1e-6)
}

// Hilberg's closed form for K(k') / K(k), which is good to 3 parts in a million.
fn hilberg_ratio(modulus: F64) -> F64 {
  if modulus * modulus < 0.5 { return 1.0 / hilberg_high((1.0 - modulus * modulus).sqrt()) }
  hilberg_high(modulus)
}

fn hilberg_high(modulus: F64) -> F64 {
  pi / (2.0 * (1.0 + modulus.sqrt()) / (1.0 - modulus.sqrt())).ln()
}

type Microns = Int where 10 <= it <= 1000

test "the impedance matches Hilberg's approximation" (width: Microns, spacing: Microns) {
  angle = pi / 2.0 / 300.0
  modulus = (angle * F64(width)).tanh() / (angle * F64(width + spacing)).tanh()
  expected = 94.1826 * hilberg_ratio(modulus)
  line = Stripline {
    width: Millimeters.units(width * 1000),
    spacing: Millimeters.units(spacing * 1000),
    planes: 0.3,
  }

  expect line.vacuum_ohms().is_near(expected, expected * 1e-5)
}

test "every stripline has an impedance" (line: Stripline) {
  expect line.vacuum_ohms().is_finite() and line.vacuum_ohms() > 0.0
}

test "so do those with the most extreme sizes" {
  sizes: List<Length> = [0.000001, 10_000]
  line = Stripline { width: each(sizes), spacing: each(sizes), planes: each(sizes) }
  expect line.vacuum_ohms().is_finite() and line.vacuum_ohms() > 0.0
}
