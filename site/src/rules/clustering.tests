import ./angles { Dip }
import ./sphere { plane_of }

fn poles_at(dips: [Dip]) -> List<Vector> { dips.map(dip => pole_of(Plane(100, dip))) }

test "a center that hasn't come to rest is dropped, and isn't passed off as an average" {
  poles = poles_at([9, 10, 11, 59, 60, 61, 60])
  starts = poles_at([10, 65])
  settings = Settings { least_size: 3 }
  expect settle(starts, poles, settings).map(center => plane_of(center).dip) == [60, 10]
  expect settle(starts, poles, settings, round_limit: 0).map(center => plane_of(center).dip) == [10]
}
