import ./angles { Azimuth, Degrees, Dip, opposite, turned }
import ./sphere { plane_of }

fn poles_at(dips: [Dip]) -> List<Vector> { dips.map(dip => pole_of(Plane(100, dip))) }

test "a center that hasn't come to rest is dropped, and isn't passed off as an average" {
  poles = poles_at([9, 10, 11, 59, 60, 61, 60])
  starts = poles_at([10, 65])
  settings = Settings { least_size: 3 }
  expect settle(starts, poles, settings).map(center => plane_of(center).dip) == [60, 10]
  expect settle(starts, poles, settings, round_limit: 0).map(center => plane_of(center).dip) == [10]
}

// The plane that's tilted further by `tilt`, which may take it past upright.
fn tilted(direction: Azimuth, dip: Dip, tilt: Degrees) -> Plane {
  if dip + tilt > 90 {
    Plane(opposite(direction), 180 - dip - tilt)
  } else {
    Plane(direction, dip + tilt)
  }
}

test "the reach ends at the same angle everywhere on the plot" (
  direction: Azimuth,
  dip: Dip,
  cone: Cone,
) {
  settings = Settings { cone }
  is_inside = each(true, false)
  angle = Degrees.units(100 * cone - if is_inside { 1 } else { 0 })
  (center, other) = each(
    (Plane(direction, dip), tilted(direction, dip, angle)),
    (Plane(direction, 90), Plane(turned(direction, angle), 90)),
  )
  expect (nearest_center(pole_of(other), [pole_of(center)], settings) is not none) == is_inside
}
