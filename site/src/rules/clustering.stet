// The search for families. starts.stet and two_crowds.stet guess where centers might be, and every
// guess then goes through settling.stet, which is all that the claims here rely on. Nothing is
// random, so the same poles always give the same families.
import ./cones { cosine_of, count_within, twice }
import ./settings { FamilySize, Reach }
import ./settling { are_all_apart, gather, is_settled, poles_nearest, settle_and_join }
import ./sphere { Vector, angle_between }
import ./starts { center_with_more, find_peaks, one_for_each_peak, overlooked_peaks }
import ./two_crowds { parted }

// Each pass can part every family in two, so a row of crowds needs only a few.
const most_partings = 10

// The average poles of the families, from the largest family to the smallest.
pub fn find_centers(poles: [Vector], reach: Reach, least_size: FamilySize) -> List<Vector> {
  // No two are closer than the reach, give or take a billionth of a degree.
  claim every later in 0..result.size {
    every earlier in 0..later {
      angle_between(result[earlier], result[later]) >= F64(reach) - 1e-9
    }
  }

  claim is_settled(result, poles, reach)
  claim every at in 0..result.size { poles_nearest(at, result, poles, reach).size >= least_size }
  claim terminates
  claim never panics

  // The search doesn't know the smallest size, which only says when to stop taking families away.
  // So a larger one goes on from the very families that a smaller one gives.
  var centers = search(poles, reach)
  loop {
    // The rules hold after each drop, so it can stop as soon as every family has enough.
    invariant are_all_apart(centers, reach) and is_settled(centers, poles, reach)
    decreases centers.size

    groups = gather(centers, poles, reach)
    if groups.all(group => group.size >= least_size) { return centers }
    centers =
      settle_and_recenter(without_smallest(centers, groups, cosine_of(F64(reach))), poles, reach)
  }
}

// Every family that the poles have, down to those of two poles.
fn search(poles: [Vector], reach: Reach) -> List<Vector> {
  claim are_all_apart(result, reach) and is_settled(result, poles, reach)

  // First, each peak of the poles gets a center.
  peaks = find_peaks(poles, cosine_of(F64(reach)))
  var centers = settle_and_recenter(one_for_each_peak(peaks, poles, reach), poles, reach)

  // Then so does each small, tight crowd that's left in the fringe of a larger one.
  overlooked = overlooked_peaks(centers, poles, reach)
  if with_more(centers + overlooked, centers, poles, reach) is some(more) { centers = more }

  // Last, each family that's two crowds is parted, until that gives no more families.
  for _ in 0..most_partings {
    centers = with_more(parted(centers, poles, reach), centers, poles, reach) else break
  }

  centers
}

// The centers that these starts settle to, if that's more than there are now. So if the new starts
// only slide into their neighbors, the families stay as they were.
fn with_more(starts: [Vector], centers: [Vector], poles: [Vector], reach: Reach) -> List<Vector>? {
  if starts.size <= centers.size { return none }
  more = settle_and_recenter(starts, poles, reach)
  if more.size > centers.size { more } else { none }
}

// A center can come to rest off a crowd's middle, held there by the loss of the far edge. So once
// they've settled and been joined, each is tried from the middle too.
fn settle_and_recenter(starts: [Vector], poles: [Vector], reach: Reach) -> List<Vector> {
  claim are_all_apart(result, reach) and is_settled(result, poles, reach)
  claim result.size <= starts.size

  centers = settle_and_join(starts, poles, reach)
  var better = List<Vector>()
  for at, group in gather(centers, poles, reach) {
    better.push(center_with_more(at, group, centers, poles, cosine_of(F64(reach))) else centers[at])
  }

  if better == centers { centers } else { settle_and_join(better, poles, reach) }
}

// Leaves out the last center, which is the smallest. To save time, others as small go too, unless
// they're near enough to one that's going to take in its poles.
fn without_smallest(centers: [Vector], groups: [List<Vector>], cosine: F64) -> List<Vector> {
  proved require groups.size == centers.size > 0
  claim result.size < centers.size

  var kept = List<Vector>(), gone = List<Vector>()
  for at, center in reverse centers {
    invariant kept.size + gone.size == centers.size - at
    invariant kept.is_empty() or not gone.is_empty()

    is_smallest = groups[at].size == groups[centers.size - 1].size
    if is_smallest and count_within(twice(cosine), center, gone) == 0 {
      gone.push(center)
    } else {
      kept.push(center)
    }
  }

  kept.reversed()
}
