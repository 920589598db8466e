// This cloth's own mean share is 0.4, so with these constants it averages 4.2.
const cloth = Cloth { pitch: 0.5, bundle_width: 0.3, wander: 0.05 }

fn scaled(share: Share, overall: Dk?, glass: Dk = 6, resin: Dk = 3) -> Int {
  Laminate { glass, resin, overall }.scaled_share(cloth, share)
}

test "a share is scaled by the wanted mean over the cloth's own" {
  expect scaled(800_000, 3.6) == 400_000
  expect scaled(400_000, 4.8) == 600_000
  expect scaled(whole_share, 3) == 0
  expect scaled(800_000, 5.4, glass: 3, resin: 6) == 400_000
}

test "it's rounded to the nearest millionth, with halves up" {
  (overall, glass, resin): (Dk, Dk, Dk) = each((3.3, 6, 3), (5.7, 3, 6))
  expect List.filled_by(8, share => scaled(share, overall, glass, resin))
    == [0, 0, 1, 1, 1, 1, 2, 2]
}

test "no place is more than all glass" {
  expect scaled(399_999, 6) == 999_998

  solid = Laminate { glass: 6, resin: 3, overall: 6 }
  expect solid.mixture(cloth, 399_999).dk == 5.999994
  expect solid.mixture(cloth, each(400_000, 400_001, whole_share)).dk == 6
}

test "glass is only lost if the rounded share is more than all glass" {
  // Before rounding, these are over by 0, 2.5, 0.67, 0.5 and 0.42 millionths.
  (share, overall, loses_glass): (Share, Dk, Bool) = each(
    (400_000, 6, false),
    (400_001, 6, true),
    (800_000, 4.500001, true),
    (666_667, 4.8, true),
    (500_000, 5.400001, false),
  )

  expect Laminate { glass: 6, resin: 3, overall }.mixture(cloth, share)
    == Mixture { dk: 6, loses_glass }
}

test "the cloth's own mean, no constant, or one material leaves a share alone" (share: Share) {
  expect scaled(share, 4.2) == share
  expect scaled(share, none) == share
  expect scaled(share, 3, glass: 3) == share
}

test "the largest and smallest sizes and constants are scaled exactly" {
  widest = Cloth { pitch: 10_000, bundle_width: 10_000, wander: 0 }
  thinnest = Cloth { ..widest, bundle_width: 0.000001 }
  all_glass = Laminate { glass: 1000, resin: 1, overall: 1000 }
  expect all_glass.scaled_share(widest, 666_665) == 999_998
  expect all_glass.scaled_share(thinnest, 0) == 0
  expect all_glass.scaled_share(thinnest, whole_share) == 15_000_000_000_000_000
  expect all_glass.mixture(thinnest, each(1, whole_share)).dk == 1000
  expect Laminate { ..all_glass, overall: 1.000001 }.scaled_share(thinnest, 1000) == 15_015
}
