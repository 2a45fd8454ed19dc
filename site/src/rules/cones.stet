// Which poles a center reaches. Those within an angle of it make a cone, and since a dot product is
// quicker than an angle, a cone is often given by that angle's cosine.
import ./settings { Reach }
import ./sphere { Vector, closeness }

// Whole-degree readings can put an average exactly the reach from a pole or another average. That's
// out of reach, whichever way the arithmetic rounds. Nor must rounding keep a center astir.
pub const rounding = 1e-9

// A pole is within this many degrees of a center if its `closeness` is more than the result.
pub fn cosine_of(degrees: F64) -> F64 { (degrees - rounding).to_radians().cos() }

// The cosine of twice the angle.
pub fn twice(cosine: F64) -> F64 { 2.0 * cosine * cosine - 1.0 }

pub fn within(cosine: F64, center: Vector, poles: [Vector]) -> List<Vector> {
  poles.filter(pole => closeness(pole, center) > cosine)
}

pub fn count_within(cosine: F64, center: Vector, poles: [Vector]) -> Int {
  poles.count(pole => closeness(pole, center) > cosine)
}

// Whether `found` is the center that's nearest to a pole and within reach of it, or else is none
// and there's no such center.
pub spec fn is_nearest(found: Size?, pole: Vector, centers: [Vector], cosine: F64) -> Bool {
  at = found else return not centers.any(center => closeness(pole, center) > cosine)
  at < centers.size
    and closeness(pole, centers[at]) > cosine
    and not centers.any(center => closeness(pole, center) > closeness(pole, centers[at]))
}

// The position of the center that's nearest to a pole, if any is within reach.
pub fn nearest_center(pole: Vector, centers: [Vector], reach: Reach) -> Size? {
  claim is_nearest(result, pole, centers, cosine_of(F64(reach)))

  nearest_within(pole, centers, cosine_of(F64(reach)))
}

// This is given the cosine, since the prover can't follow a loop in a function that works one out.
pub fn nearest_within(pole: Vector, centers: [Vector], cosine: F64) -> Size? {
  claim is_nearest(result, pole, centers, cosine)

  var nearest: Size? = none, best = cosine
  for position, center in centers {
    invariant is_nearest(nearest, pole, centers[..position], cosine)
    invariant identical(
      best,
      if nearest is some(at) { closeness(pole, centers[at]) } else { cosine },
    )

    if closeness(pole, center) > best { (nearest, best) = (position, closeness(pole, center)) }
  }

  nearest
}
