// Finds where poles crowd together. Nothing here is random, and the order of the readings doesn't
// matter, so the same planes always give the same families.
import ./cones { cosine_of, count_within, nearest_center, nearest_within, twice, within }
import ./settings { FamilySize, Reach }
import ./settling {
  are_all_apart, close_pair, fewest_poles, gather, is_settled, poles_nearest, settle_and_join,
  settle_on_averages,
}
import ./sphere { Vector, angle_between, average, closeness }
import ./two_crowds { are_two_crowds, long_axis, well_measured }

// A climb only finds where a center starts, so no harm comes of cutting it short.
const most_climbs = 200

// Each pass can part every family in two, so a row of crowds needs only a few.
const most_partings = 10

// This many poles often lie close together in a fringe, by chance.
const chance_knot = 4

// Ranking poles by their crowds is slow, so a larger survey ranks an even sample of this many.
const most_seeds = 1000

// The average poles of the families, from the largest family to the smallest.
pub fn find_centers(poles: [Vector], reach: Reach, least_size: FamilySize) -> List<Vector> {
  // No two are closer than the reach, give or take a billionth of a degree.
  claim every later in 0..result.size {
    every earlier in 0..later {
      angle_between(result[earlier], result[later]) >= F64(reach) - 1e-9
    }
  }

  claim is_settled(result, poles, reach)
  claim every at in 0..result.size { poles_nearest(at, result, poles, reach).size >= least_size }
  claim terminates
  claim never panics

  // The search doesn't know the smallest size, which only says when to stop taking families away.
  // So a larger one goes on from the very families that a smaller one gives.
  var centers = search(poles, reach)
  loop {
    invariant are_all_apart(centers, reach) and is_settled(centers, poles, reach)
    decreases centers.size

    groups = gather(centers, poles, reach)
    if groups.all(group => group.size >= least_size) { return centers }
    centers =
      settle_and_recenter(without_smallest(centers, groups, cosine_of(F64(reach))), poles, reach)
  }
}

// Leaves out the last center, which is the smallest. To save time, others as small go too, unless
// they're near enough to one that's going to take in its poles.
fn without_smallest(centers: [Vector], groups: [List<Vector>], cosine: F64) -> List<Vector> {
  proved require groups.size == centers.size > 0
  claim result.size < centers.size

  var kept = List<Vector>(), gone = List<Vector>()
  for at, center in reverse centers {
    invariant kept.size + gone.size == centers.size - at
    invariant kept.is_empty() or not gone.is_empty()

    is_smallest = groups[at].size == groups[centers.size - 1].size
    if is_smallest and count_within(twice(cosine), center, gone) == 0 {
      gone.push(center)
    } else {
      kept.push(center)
    }
  }

  kept.reversed()
}

// Every family that the poles have, however small.
fn search(poles: [Vector], reach: Reach) -> List<Vector> {
  claim are_all_apart(result, reach) and is_settled(result, poles, reach)

  peaks = find_peaks(poles, cosine_of(F64(reach)))
  var centers = settle_and_recenter(one_for_each_peak(peaks, poles, reach), poles, reach)
  overlooked = overlooked_peaks(centers, poles, reach)
  if with_more(centers + overlooked, centers, poles, reach) is some(more) { centers = more }
  for _ in 0..most_partings {
    centers = with_more(parted(centers, poles, reach), centers, poles, reach) else break
  }

  centers
}

// A peak of a few strays can slide into a loose crowd as it settles, and cut it in two. So of the
// centers that end up nearest to one peak, this keeps just the largest.
fn one_for_each_peak(peaks: [Vector], poles: [Vector], reach: Reach) -> List<Vector> {
  var centers = settle_and_join(peaks, poles, reach)
  loop {
    decreases centers.size

    nearest = centers.map(center => nearest_center(center, peaks, reach))
    var kept = List<Vector>()
    for at, center in centers {
      if nearest[at] is none or not nearest[..at].has(nearest[at]) { kept.push(center) }
    }

    if kept.size == centers.size { return centers }
    centers = settle_and_join(kept, poles, reach)
  }
}

// The centers that these starts settle to, if that's more than there are now. So if the new starts
// only slide into their neighbors, the families stay as they were.
fn with_more(starts: [Vector], centers: [Vector], poles: [Vector], reach: Reach) -> List<Vector>? {
  if starts.size <= centers.size { return none }
  more = settle_and_recenter(starts, poles, reach)
  if more.size > centers.size { more } else { none }
}

// Two crowds that are less than twice the reach apart often have just one peak, since a cone on one
// takes in the edge of the other. This puts two centers in place of each that has two such crowds.
fn parted(centers: [Vector], poles: [Vector], reach: Reach) -> List<Vector> {
  var starts = List<Vector>()
  for at, group in gather(centers, poles, reach) {
    starts += two_crowds_at(at, group, centers, poles, reach) else [centers[at]]
  }

  starts
}

// Starts a second center at either end of a family's group, and lets the two settle.
fn two_crowds_at(
  at: Size,
  group: [Vector],
  centers: [Vector],
  poles: [Vector],
  reach: Reach,
) -> List<Vector>? {
  if group.size < well_measured { return none }
  center = centers[at]

  // Other families' poles are left in, or the fringe that they don't reach would pass for a crowd.
  nearby = within(cosine_of(min(3.0 * F64(reach), 90.0)), center, poles)
  step = long_axis(group, center) * F64(reach).to_radians().tan()
  for end in [center + step, center - step] {
    pair = settle_on_averages([center, end.normalize() else center], nearby, reach)
    [first, second] = gather(pair, nearby, reach) else continue

    // A crowd that's within reach of another center already has its family.
    is_new = pair.all(own => (nearest_center(own, centers, reach) else at) == at)
    if is_new and close_pair(pair, reach) is none and are_two_crowds(first, second) { return pair }
  }

  none
}

// A climb from a small crowd slides up to any larger one whose fringe is in its cone. So this looks
// again with half the reach, among the poles that no center reaches.
fn overlooked_peaks(centers: [Vector], poles: [Vector], reach: Reach) -> List<Vector> {
  cosine = cosine_of(F64(reach))
  half_cosine = cosine_of(F64(reach) / 2.0)
  strays = poles.filter(pole => nearest_within(pole, centers, cosine) is none)

  // A fringe has peaks too, by chance. But a center there would draw on the poles all round it,
  // whereas a crowd makes up at least two thirds of its own family, and a tiny one all of it.
  find_peaks(strays, half_cosine).filter(peak => {
    drawn = poles.count(pole => {
      pull = closeness(pole, peak)
      pull > cosine and nearest_within(pole, centers, pull) is none
    })

    own = count_within(half_cosine, peak, strays)
    if own <= chance_knot { own >= drawn } else { 3 * own >= 2 * drawn }
  })
}

// A center can come to rest off a crowd's middle, held there by the loss of the far edge. So once
// they've settled, each is tried from the middle too.
fn settle_and_recenter(starts: [Vector], poles: [Vector], reach: Reach) -> List<Vector> {
  claim are_all_apart(result, reach) and is_settled(result, poles, reach)
  claim result.size <= starts.size

  centers = settle_and_join(starts, poles, reach)
  var better = List<Vector>()
  for at, group in gather(centers, poles, reach) {
    better.push(center_with_more(at, group, centers, poles, cosine_of(F64(reach))) else centers[at])
  }

  if better == centers { centers } else { settle_and_join(better, poles, reach) }
}

// Another resting place for a center, where it keeps its group and gains only unassigned poles.
fn center_with_more(
  at: Size,
  group: [Vector],
  centers: [Vector],
  poles: [Vector],
  cosine: F64,
) -> Vector? {
  // A crowd that fits in a cone is all within twice the reach of any of its own poles. If it stands
  // alone, nothing else is, so the climb starts at the crowd's own average and stays there.
  member = try group.first()
  around = within(twice(cosine), member, poles)
  middle = climb(average(around, member), around, cosine)

  // If it reached any pole that the climb didn't see, it could slide on into a neighbor.
  reached = within(cosine, middle, poles)
  is_at_rest = reached.size == count_within(cosine, middle, around)
  has_more = reached.size > group.size and count_within(cosine, middle, group) == group.size
  takes_none = reached.all(pole => (nearest_within(pole, centers, cosine) else at) == at)
  if is_at_rest and has_more and takes_none { middle } else { none }
}

// Climbs to a peak from each pole in turn, starting with the most crowded. The fringe of a family
// climbs to that family's own peak, so it doesn't become a second family.
fn find_peaks(poles: [Vector], cosine: F64) -> List<Vector> {
  ranked = seeds(poles, cosine)
  var peaks = List<Vector>(), starts = List<Vector>()
  for at, seed in ranked + poles {
    if peaks.any(other => closeness(seed, other) > cosine) { continue }

    // A sample can miss a small crowd, so go on to each pole that no climb started within reach of.
    if at >= ranked.size and starts.any(start => closeness(seed, start) > cosine) { continue }
    starts.push(seed)
    var peak = climb(seed, poles, cosine)

    // A pole that's alone in its reach can't climb. But it may be up to twice the reach from
    // others, and still within reach of their average, so it's tried again from there.
    if count_within(cosine, peak, poles) < fewest_poles {
      peak = climb(average(within(twice(cosine), seed, poles), seed), poles, cosine)
    }

    is_new = peaks.all(other => closeness(peak, other) <= cosine)
    if is_new and count_within(cosine, peak, poles) >= fewest_poles { peaks.push(peak) }
  }

  peaks
}

fn seeds(poles: [Vector], cosine: F64) -> List<Vector> {
  var ranked = List<(Int, Vector)>()
  for at in 0..poles.size by poles.size / most_seeds + 1 {
    ranked.push((count_within(cosine, poles[at], poles), poles[at]))
  }

  ranked.sorted_by(seed => -seed.0).map(seed => seed.1)
}

// Moves a cone to the average of the poles inside it, until it stays put. This is "mean shift".
fn climb(start: Vector, poles: [Vector], cosine: F64) -> Vector {
  var center = start
  for _ in 0..most_climbs {
    next = average(within(cosine, center, poles), center)
    if next == center { break }
    center = next
  }

  center
}
