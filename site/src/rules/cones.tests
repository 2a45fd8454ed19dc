import ./angles { Azimuth, Degrees, Dip, opposite, turned }
import ./plane { Plane }
import ./sphere { pole_of }

// The plane that's tilted further by `tilt`, which may take it past upright.
fn tilted(direction: Azimuth, dip: Dip, tilt: Degrees) -> Plane {
  if dip + tilt > 90 {
    Plane(opposite(direction), 180 - dip - tilt)
  } else {
    Plane(direction, dip + tilt)
  }
}

test "the reach ends at the same angle everywhere on the plot" (
  direction: Azimuth,
  dip: Dip,
  reach: Reach,
) {
  is_inside = each(true, false)
  angle = Degrees.units(100 * reach - if is_inside { 1 } else { 0 })
  (center, other) = each(
    (Plane(direction, dip), tilted(direction, dip, angle)),
    (Plane(direction, 90), Plane(turned(direction, angle), 90)),
  )
  expect (nearest_center(pole_of(other), [pole_of(center)], reach) is not none) == is_inside
}
