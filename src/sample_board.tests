// The board that the tests of the walk and of the drawings start from.
import ./board { Board }
import ./laminate { Laminate }
import ./route { Point }
import ./stripline { Stripline }
import ./units { Length }
import ./weave { Cloth, Weave }

pub const straight = Cloth { pitch: 0.5, bundle_width: 0.3, wander: 0 }
pub const wandering = Cloth { ..straight, wander: 0.05 }

// On those cloths, the legs are half a pitch apart, which is the worst case.
pub fn board_of(
  cloth: Cloth,
  seed: u64,
  points: [Point],
  angle: F64 = 0.0,
  step: Length = 0.02,
) -> Board {
  Board {
    weave: Weave(cloth, seed),
    laminate: Laminate { glass: 6, resin: 3 },
    line: Stripline { width: 0.1, spacing: 0.15, planes: 0.3 },
    route: route.segments(points),
    angle,
    step,
  }
}
