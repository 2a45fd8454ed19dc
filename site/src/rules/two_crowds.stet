// The rule that tells two neighboring crowds from the halves of one loose crowd. A family is tried
// as two, and is parted if the halves are at least the reach apart and pass `are_two_crowds`. The
// pair are then only starts, so no proof rests on this.
import ./cones { cosine_of, nearest_center, within }
import ./settings { Reach }
import ./settling { close_pair, gather, settle_on_averages }
import ./sphere { Vector, angle_between, resultant }

// Fewer poles than this can't show that there's a thin band beside them.
pub const well_measured = 10

// The halves of an even band are √12 spreads apart, which is just under this, and those of a crowd
// that thins out from its middle are closer. A gap between them is what takes them further.
const least_spreads = 3.5

// A few poles can leave a gap by chance, so this is added, divided by the smaller crowd's count.
const allowance = 10.0

// `long_axis` only says where a second center starts, so it needn't be exact. Even for a round
// crowd, which has no clear axis, it has stopped turning by this many rounds nine times in ten.
const axis_rounds = 10

// Two crowds that are less than twice the reach apart often have just one peak, since a cone on one
// takes in the edge of the other. This puts two centers in place of each that has two such crowds.
pub fn parted(centers: [Vector], poles: [Vector], reach: Reach) -> List<Vector> {
  var starts = List<Vector>()
  for at, group in gather(centers, poles, reach) {
    starts += two_crowds_at(at, group, centers, poles, reach) else [centers[at]]
  }

  starts
}

// Starts a second center at either end of a family's group, and lets the two settle.
fn two_crowds_at(
  at: Size,
  group: [Vector],
  centers: [Vector],
  poles: [Vector],
  reach: Reach,
) -> List<Vector>? {
  if group.size < well_measured { return none }
  center = centers[at]

  // A hidden neighbor is up to two reaches away, and its own poles are up to one more. No two lines
  // are more than 90° apart. Other families' poles are left in, or the fringe that they don't reach
  // would pass for a crowd.
  nearby = within(cosine_of(min(3.0 * F64(reach), 90.0)), center, poles)

  // A sideways step as long as an angle's tangent turns the center by that angle. So the second
  // center starts at the edge of the cone, which is as near as another family can be.
  step = long_axis(group, center) * F64(reach).to_radians().tan()
  for end in [center + step, center - step] {
    pair = settle_on_averages([center, end.normalize() else center], nearby, reach)
    [first, second] = gather(pair, nearby, reach) else continue

    // A crowd that's within reach of another center already has its family.
    is_new = pair.all(own => (nearest_center(own, centers, reach) else at) == at)
    if is_new and close_pair(pair, reach) is none and are_two_crowds(first, second) { return pair }
  }

  none
}

// Whether both are well measured, and enough spreads apart to have a thin band between them.
fn are_two_crowds(first: [Vector], second: [Vector]) -> Bool {
  fewest = min(first.size, second.size)
  if fewest < well_measured { return false }

  a = resultant(first, first[0]).normalize() else return false
  b = resultant(second, second[0]).normalize() else return false
  spread = ((variance_toward(b, first, a) + variance_toward(a, second, b)) / 2.0).sqrt()
  angle_between(a, b) > (least_spreads + allowance / F64(fewest)) * spread
}

// The mean square of the poles' angles from their center, counting only the part of each that's
// toward or away from `other`.
fn variance_toward(other: Vector, poles: [Vector], center: Vector) -> F64 {
  along = offset(other, center).normalize_or_zero()
  poles.sum(pole => pole.dot(along).asin().to_degrees().powi(2)) / F64(poles.size)
}

// The direction, at right angles to their center, in which the poles are most spread out.
fn long_axis(poles: [Vector], center: Vector) -> Vector {
  offsets = poles.map(pole => offset(pole, center))
  var axis = offsets.max_by(it => it.length()) else Vector.zero()

  // Each round turns the axis toward the sum of the offsets, so one far pole doesn't decide it.
  for _ in 0..axis_rounds { axis = resultant(offsets, axis) }
  axis.normalize_or_zero()
}

// The part of a line that's at right angles to `center`.
fn offset(line: Vector, center: Vector) -> Vector { line - center * line.dot(center) }
