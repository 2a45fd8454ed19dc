import ../helpers { poles_at }
import ./angles { Azimuth, Degrees, Dip, opposite, turned }
import ./sphere { plane_of }

test "a center that hasn't come to rest is dropped, and isn't passed off as an average" {
  poles = poles_at([9.0, 10.0, 11.0, 59.0, 60.0, 61.0, 60.0])
  starts = poles_at([10.0, 65.0])
  settings = Settings { least_size: 3 }
  expect settle(starts, poles, settings).map(center => plane_of(center).dip) == [60, 10]
  expect settle(starts, poles, settings, round_limit: 0).map(center => plane_of(center).dip) == [10]
}

// The plane that's tilted further by `tilt`, which may take it past upright.
fn tilted(direction: Azimuth, dip: Dip, tilt: Degrees) -> Plane {
  if dip + tilt > 90 {
    Plane(opposite(direction), 180 - dip - tilt)
  } else {
    Plane(direction, dip + tilt)
  }
}

test "the reach ends at the same angle everywhere on the plot" (
  direction: Azimuth,
  dip: Dip,
  cone: Cone,
) {
  settings = Settings { cone }
  is_inside = each(true, false)
  angle = Degrees.units(100 * cone - if is_inside { 1 } else { 0 })
  (center, other) = each(
    (Plane(direction, dip), tilted(direction, dip, angle)),
    (Plane(direction, 90), Plane(turned(direction, angle), 90)),
  )
  expect (nearest_center(pole_of(other), [pole_of(center)], settings) is not none) == is_inside
}

test "a share is rounded up unless it's whole, and the larger slider wins" {
  // In floating point, 7% of 100 is just over 7.
  expect Settings { least_percent: 7 }.least_among(100) == 7
  expect [0, 100, 101, 400].map(count => Settings { least_percent: 5 }.least_among(count))
    == [5, 5, 6, 20]
  expect Settings { least_size: 30, least_percent: 5 }.least_among(400) == 30
  expect Settings {}.least_among(14_000) == 5
}
