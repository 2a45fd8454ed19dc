import ../helpers { poles_at }
import ./sphere { plane_of }

test "a center that hasn't come to rest is dropped, and isn't passed off as an average" {
  poles = poles_at([9.0, 10.0, 11.0, 59.0, 60.0, 61.0, 60.0])
  starts = poles_at([10.0, 65.0])
  expect settle_on_averages(starts, poles, 20).map(center => plane_of(center).dip) == [60, 10]
  expect settle_on_averages(starts, poles, 20, round_limit: 0).map(center => plane_of(center).dip)
    == [10]
}
