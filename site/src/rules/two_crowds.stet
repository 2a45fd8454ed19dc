// The rule that tells two neighboring crowds from the halves of one loose crowd.
import ./sphere { Vector, angle_between, resultant }

// Fewer poles than this can't show that there's a thin band beside them.
pub const well_measured = 10

// The halves of an even band are √12 spreads apart, which is just under this, and those of a crowd
// that thins out from its middle are closer. A gap between them is what takes them further.
const least_spreads = 3.5

// A few poles can leave a gap by chance, so this is added, divided by the smaller crowd's count.
const allowance = 10.0

pub fn are_two_crowds(first: [Vector], second: [Vector]) -> Bool {
  fewest = min(first.size, second.size)
  if fewest < well_measured { return false }

  a = resultant(first, first[0]).normalize() else return false
  b = resultant(second, second[0]).normalize() else return false
  spread = ((variance_toward(b, first, a) + variance_toward(a, second, b)) / 2.0).sqrt()
  angle_between(a, b) > (least_spreads + allowance / F64(fewest)) * spread
}

// The mean square of the poles' angles from their center, counting only the part of each that's
// toward or away from `other`.
fn variance_toward(other: Vector, poles: [Vector], center: Vector) -> F64 {
  along = offset(other, center).normalize_or_zero()
  poles.sum(pole => pole.dot(along).asin().to_degrees().powi(2)) / F64(poles.size)
}

// The direction, at right angles to their center, in which the poles are most spread out.
pub fn long_axis(poles: [Vector], center: Vector) -> Vector {
  offsets = poles.map(pole => offset(pole, center))
  var axis = offsets.max_by(it => it.length()) else Vector.zero()
  for _ in 0..10 { axis = resultant(offsets, axis) }
  axis.normalize_or_zero()
}

// The part of a line that's at right angles to `center`.
fn offset(line: Vector, center: Vector) -> Vector { line - center * line.dot(center) }
