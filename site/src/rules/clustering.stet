// Finds where poles crowd together. Nothing here is random, and the order of the readings doesn't
// matter, so the same planes always give the same families.
import ./plane { Plane }
import ./settings { FamilySize, Reach }
import ./sphere { Vector, angle_between, closeness, pole_of, resultant }
import ./two_crowds { are_two_crowds, long_axis, well_measured }

// The search keeps any center that has this many poles, whatever the sliders ask for.
const fewest_poles = 2

// A climb only finds where a center starts, so no harm comes of cutting it short.
const most_climbs = 200

// Centers usually settle in a few rounds, but take hundreds among many poles that have no crowds.
const most_rounds = 10_000

// Each pass can part every family in two, so a row of crowds needs only a few.
const most_partings = 10

// This many poles often lie close together in a fringe, by chance.
const chance_knot = 4

// Ranking poles by their crowds is slow, so a larger survey ranks an even sample of this many.
const most_seeds = 1000

// Whole-degree readings can put an average exactly the reach from a pole or another average. That's
// out of reach, whichever way the arithmetic rounds. Nor must rounding keep a center astir.
pub const rounding = 1e-9

// A pole is within this many degrees of a center if its `closeness` is more than the result.
pub fn cosine_of(degrees: F64) -> F64 { (degrees - rounding).to_radians().cos() }

// The cosine of twice the angle.
fn twice(cosine: F64) -> F64 { 2.0 * cosine * cosine - 1.0 }

// Whether `found` is the center that's nearest to a pole and within reach of it, or else is none
// and there's no such center.
pub spec fn is_nearest(found: Size?, pole: Vector, centers: [Vector], cosine: F64) -> Bool {
  at = found else return not centers.any(center => closeness(pole, center) > cosine)
  at < centers.size
    and closeness(pole, centers[at]) > cosine
    and not centers.any(center => closeness(pole, center) > closeness(pole, centers[at]))
}

// The poles that go to the center at this position.
pub spec fn share_of(at: Int, centers: [Vector], poles: [Vector], reach: Reach) -> [Vector] {
  poles.filter(pole => nearest_center(pole, centers, reach) is some(own) and own == at)
}

// Whether each center has enough poles, and no more than the one before, and is their average to
// within a billionth of a degree.
pub spec fn is_settled(centers: [Vector], poles: [Vector], reach: Reach) -> Bool {
  every at, center in centers {
    share = share_of(at, centers, poles, reach)
    share.size >= fewest_poles
      and (at == 0 or share.size <= share_of(at - 1, centers, poles, reach).size)
      and angle_between(center, average(share, center)) <= 1e-9
  }
}

spec fn are_all_apart(centers: [Vector], reach: Reach) -> Bool {
  every later in 0..centers.size {
    every earlier in 0..later { are_apart(centers[earlier], centers[later], reach) }
  }
}

// Sums of floats depend on their order, so the search is always given the poles in this one.
pub fn in_order(planes: [Plane]) -> List<Plane> {
  planes.sorted_by(plane => (plane.direction, plane.dip))
}

pub fn sorted_poles(planes: [Plane]) -> List<Vector> { in_order(planes).map(pole_of) }

// The average poles of the families, from the largest family to the smallest.
pub fn find_centers(poles: [Vector], reach: Reach, least_size: FamilySize) -> List<Vector> {
  // No two are closer than the reach, give or take a billionth of a degree.
  claim every later in 0..result.size {
    every earlier in 0..later {
      angle_between(result[earlier], result[later]) >= F64(reach) - 1e-9
    }
  }

  claim is_settled(result, poles, reach)
  claim every at in 0..result.size { share_of(at, result, poles, reach).size >= least_size }
  claim terminates
  claim never panics

  // The search doesn't know the smallest size, which only says when to stop taking families away.
  // So a larger one goes on from the very families that a smaller one gives.
  var centers = search(poles, reach)
  loop {
    invariant are_all_apart(centers, reach) and is_settled(centers, poles, reach)
    decreases centers.size

    groups = gather(centers, poles, reach)
    if groups.all(group => group.size >= least_size) { return centers }
    centers = settle_whole(without_smallest(centers, groups, cosine_of(F64(reach))), poles, reach)
  }
}

// Leaves out the last center, which is the smallest. To save time, others as small go too, unless
// they're near enough to one that's going to take in its poles.
fn without_smallest(centers: [Vector], groups: [List<Vector>], cosine: F64) -> List<Vector> {
  proved require groups.size == centers.size > 0
  claim result.size < centers.size

  var kept = List<Vector>(), gone = List<Vector>()
  for at, center in reverse centers {
    invariant kept.size + gone.size == centers.size - at
    invariant kept.is_empty() or not gone.is_empty()

    is_smallest = groups[at].size == groups[centers.size - 1].size
    if is_smallest and crowd(center, gone, twice(cosine)) == 0 {
      gone.push(center)
    } else {
      kept.push(center)
    }
  }

  kept.reversed()
}

// Every family that the poles have, however small.
fn search(poles: [Vector], reach: Reach) -> List<Vector> {
  claim are_all_apart(result, reach) and is_settled(result, poles, reach)

  peaks = find_peaks(poles, cosine_of(F64(reach)))
  var centers = settle_whole(one_for_each_peak(peaks, poles, reach), poles, reach)
  overlooked = overlooked_peaks(centers, poles, reach)
  if with_more(centers + overlooked, centers, poles, reach) is some(more) { centers = more }
  for _ in 0..most_partings {
    centers = with_more(parted(centers, poles, reach), centers, poles, reach) else break
  }

  centers
}

// A peak of a few strays can slide into a loose crowd as it settles, and cut it in two. So of the
// centers that end up nearest to one peak, this keeps just the largest.
fn one_for_each_peak(peaks: [Vector], poles: [Vector], reach: Reach) -> List<Vector> {
  var centers = settle_apart(peaks, poles, reach)
  loop {
    decreases centers.size

    nearest = centers.map(center => nearest_center(center, peaks, reach))
    var kept = List<Vector>()
    for at, center in centers {
      if nearest[at] is none or not nearest[..at].has(nearest[at]) { kept.push(center) }
    }

    if kept.size == centers.size { return centers }
    centers = settle_apart(kept, poles, reach)
  }
}

// The centers that these starts settle to, if that's more than there are now. So if the new starts
// only slide into their neighbors, the families stay as they were.
fn with_more(starts: [Vector], centers: [Vector], poles: [Vector], reach: Reach) -> List<Vector>? {
  if starts.size <= centers.size { return none }
  more = settle_whole(starts, poles, reach)
  if more.size > centers.size { more } else { none }
}

// Two crowds that are less than twice the reach apart often have just one peak, since a cone on one
// takes in the edge of the other. This puts two centers in place of each that has two such crowds.
fn parted(centers: [Vector], poles: [Vector], reach: Reach) -> List<Vector> {
  var starts = List<Vector>()
  for at, group in gather(centers, poles, reach) {
    starts += two_crowds_at(at, group, centers, poles, reach) else [centers[at]]
  }

  starts
}

// Starts a second center at either end of a family's group, and lets the two settle.
fn two_crowds_at(
  at: Size,
  group: [Vector],
  centers: [Vector],
  poles: [Vector],
  reach: Reach,
) -> List<Vector>? {
  if group.size < well_measured { return none }
  center = centers[at]

  // Other families' poles are left in, or the fringe that they don't reach would pass for a crowd.
  nearby = within(cosine_of(min(3.0 * F64(reach), 90.0)), center, poles)
  step = long_axis(group, center) * F64(reach).to_radians().tan()
  for end in [center + step, center - step] {
    pair = settle([center, end.normalize() else center], nearby, reach)
    [first, second] = gather(pair, nearby, reach) else continue

    // A crowd that's within reach of another center already has its family.
    is_new = pair.all(own => (nearest_center(own, centers, reach) else at) == at)
    if is_new and close_pair(pair, reach) is none and are_two_crowds(first, second) { return pair }
  }

  none
}

// A climb from a small crowd slides up to any larger one whose fringe is in its cone. So this looks
// again with half the reach, among the poles that no center reaches.
fn overlooked_peaks(centers: [Vector], poles: [Vector], reach: Reach) -> List<Vector> {
  cosine = cosine_of(F64(reach))
  half_cosine = cosine_of(F64(reach) / 2.0)
  strays = poles.filter(pole => nearest_within(pole, centers, cosine) is none)

  // A fringe has peaks too, by chance. But a center there would draw on the poles all round it,
  // whereas a crowd makes up at least two thirds of its own family, and a tiny one all of it.
  find_peaks(strays, half_cosine).filter(peak => {
    drawn = poles.count(pole => {
      pull = closeness(pole, peak)
      pull > cosine and nearest_within(pole, centers, pull) is none
    })

    own = crowd(peak, strays, half_cosine)
    if own <= chance_knot { own >= drawn } else { 3 * own >= 2 * drawn }
  })
}

// A center can come to rest off a crowd's middle, held there by the loss of the far edge. So once
// they've settled, each is tried from the middle too.
fn settle_whole(starts: [Vector], poles: [Vector], reach: Reach) -> List<Vector> {
  claim are_all_apart(result, reach) and is_settled(result, poles, reach)
  claim result.size <= starts.size

  centers = settle_apart(starts, poles, reach)
  var better = List<Vector>()
  for at, group in gather(centers, poles, reach) {
    better.push(center_with_more(at, group, centers, poles, cosine_of(F64(reach))) else centers[at])
  }

  if better == centers { centers } else { settle_apart(better, poles, reach) }
}

// Another resting place for a center, where it keeps its group and gains only unassigned poles.
fn center_with_more(
  at: Size,
  group: [Vector],
  centers: [Vector],
  poles: [Vector],
  cosine: F64,
) -> Vector? {
  // A crowd that fits in a cone is all within twice the reach of any of its own poles. If it stands
  // alone, nothing else is, so the climb starts at the crowd's own average and stays there.
  member = try group.first()
  around = within(twice(cosine), member, poles)
  middle = climb(average(around, member), around, cosine)

  // If it reached any pole that the climb didn't see, it could slide on into a neighbor.
  reached = within(cosine, middle, poles)
  is_at_rest = reached.size == crowd(middle, around, cosine)
  has_more = reached.size > group.size and crowd(middle, group, cosine) == group.size
  takes_none = reached.all(pole => (nearest_within(pole, centers, cosine) else at) == at)
  if is_at_rest and has_more and takes_none { middle } else { none }
}

fn settle_apart(starts: [Vector], poles: [Vector], reach: Reach) -> List<Vector> {
  claim are_all_apart(result, reach) and is_settled(result, poles, reach)
  claim result.size <= starts.size

  var centers = settle(starts, poles, reach)

  // The peaks start out apart, but one that's made of strays can slide into a crowd as it settles,
  // and take half of it. Each join leaves fewer centers, so this ends.
  while close_pair(centers, reach) is some((kept, dropped)) {
    decreases centers.size

    centers = join(kept, dropped, centers, poles, reach)
  }

  centers
}

// The position of the center that's nearest to a pole, if any is within reach.
pub fn nearest_center(pole: Vector, centers: [Vector], reach: Reach) -> Size? {
  claim is_nearest(result, pole, centers, cosine_of(F64(reach)))

  nearest_within(pole, centers, cosine_of(F64(reach)))
}

// This is given the cosine, since the prover can't follow a loop in a function that works one out.
fn nearest_within(pole: Vector, centers: [Vector], cosine: F64) -> Size? {
  claim is_nearest(result, pole, centers, cosine)

  var nearest: Size? = none, best = cosine
  for position, center in centers {
    invariant is_nearest(nearest, pole, centers[..position], cosine)
    invariant identical(
      best,
      if nearest is some(at) { closeness(pole, centers[at]) } else { cosine },
    )

    if closeness(pole, center) > best { (nearest, best) = (position, closeness(pole, center)) }
  }

  nearest
}

// Climbs to a peak from each pole in turn, starting with the most crowded. The fringe of a family
// climbs to that family's own peak, so it doesn't become a second family.
fn find_peaks(poles: [Vector], cosine: F64) -> List<Vector> {
  ranked = seeds(poles, cosine)
  var peaks = List<Vector>(), starts = List<Vector>()
  for at, seed in ranked + poles {
    if peaks.any(other => closeness(seed, other) > cosine) { continue }

    // A sample can miss a small crowd, so go on to each pole that no climb started within reach of.
    if at >= ranked.size and starts.any(start => closeness(seed, start) > cosine) { continue }
    starts.push(seed)
    var peak = climb(seed, poles, cosine)

    // A pole that's alone in its reach can't climb. But it may be up to twice the reach from
    // others, and still within reach of their average, so it's tried again from there.
    if crowd(peak, poles, cosine) < fewest_poles {
      peak = climb(average(within(twice(cosine), seed, poles), seed), poles, cosine)
    }

    is_new = peaks.all(other => closeness(peak, other) <= cosine)
    if is_new and crowd(peak, poles, cosine) >= fewest_poles { peaks.push(peak) }
  }

  peaks
}

fn seeds(poles: [Vector], cosine: F64) -> List<Vector> {
  var ranked = List<(Int, Vector)>()
  for at in 0..poles.size by poles.size / most_seeds + 1 {
    ranked.push((crowd(poles[at], poles, cosine), poles[at]))
  }

  ranked.sorted_by(seed => -seed.0).map(seed => seed.1)
}

fn crowd(center: Vector, poles: [Vector], cosine: F64) -> Int {
  poles.count(pole => closeness(pole, center) > cosine)
}

fn within(cosine: F64, center: Vector, poles: [Vector]) -> List<Vector> {
  poles.filter(pole => closeness(pole, center) > cosine)
}

// Moves a cone to the average of the poles inside it, until it stays put. This is "mean shift".
fn climb(start: Vector, poles: [Vector], cosine: F64) -> Vector {
  var center = start
  for _ in 0..most_climbs {
    next = average(within(cosine, center, poles), center)
    if next == center { break }
    center = next
  }

  center
}

pub fn average(poles: [Vector], near: Vector) -> Vector {
  resultant(poles, near).normalize() else near
}

// Cones may overlap. So give each pole to its nearest center, and move each center to the average
// of its own poles, until nothing changes. A center is dropped if it's left with too few, or if
// it's still moving after `round_limit` rounds, since it isn't then any family's average.
fn settle(
  take centers: List<Vector>,
  poles: [Vector],
  reach: Reach,
  round_limit: Size = most_rounds,
) -> List<Vector> {
  claim is_settled(result, poles, reach)
  claim result.size <= old centers.size
  claim terminates

  var rounds = 0
  loop {
    decreases (centers.size, round_limit - rounds)

    groups = gather(centers, poles, reach)
    positions = List.filled_by(centers.size, at => at)
    order = positions.sorted_by(at => -groups[at].size)
    smallest = order.last() else return centers
    if groups[smallest].size < fewest_poles {
      _ = centers.remove(smallest)
      continue
    }

    moved = positions.map(at => average(groups[at], centers[at]))
    moving = order.last_where(at => not are_same(centers[at], moved[at]))
    if moving is none and order == positions {
      // The centers are in order of size, so none is smaller than the last, which has enough.
      prove every at in 0..centers.size { order[at] == at }
      prove every at in 1..centers.size { groups[order[at]].size <= groups[order[at - 1]].size }
      prove every at in 1..centers.size { groups[at].size <= groups[at - 1].size }
      prove every at in 0..centers.size { groups[at].size >= fewest_poles }
      prove every at in 0..centers.size { are_same(centers[at], moved[at]) }
      prove every at in 0..centers.size {
        identical(moved[at], average(share_of(at, centers, poles, reach), centers[at]))
      }

      return centers
    }

    if rounds == round_limit {
      _ = centers.remove(moving else smallest)
      rounds = 0
    } else {
      // A pole that's halfway between two centers goes to the first, so sorting takes a round too.
      centers = if moving is none { order.map(at => centers[at]) } else { moved }
      rounds += 1
    }
  }
}

fn are_same(a: Vector, b: Vector) -> Bool { angle_between(a, b) <= rounding }

fn are_apart(a: Vector, b: Vector, reach: Reach) -> Bool {
  angle_between(a, b) >= F64(reach) - rounding
}

// The positions of two centers that are closer to each other than the reach.
fn close_pair(centers: [Vector], reach: Reach) -> (Size, Size)? {
  claim if result is some((earlier, later)) { earlier < later < centers.size }
  claim (result is none) == are_all_apart(centers, reach)

  for later in 0..centers.size {
    for earlier in 0..later {
      if not are_apart(centers[earlier], centers[later], reach) { return (earlier, later) }
    }
  }

  none
}

// Puts one center in place of two, and settles again. Their joint average is the natural start, but
// in a loose crowd it may reach too few poles to survive. So each half's own center is tried too,
// and the start that keeps most of the crowd in one family wins.
fn join(
  kept: Size,
  dropped: Size,
  centers: [Vector],
  poles: [Vector],
  reach: Reach,
) -> List<Vector> {
  proved require kept < dropped < centers.size
  claim is_settled(result, poles, reach)
  claim result.size < centers.size

  groups = gather(centers, poles, reach)
  both = groups[kept] + groups[dropped]
  outcomes = [average(both, centers[kept]), centers[kept], centers[dropped]].map(start => {
    var fewer: List<Vector> = centers
    fewer[kept] = start
    _ = fewer.remove(dropped)
    settle(fewer, poles, reach)
  })

  outcomes.max_by(outcome => gather(outcome, both, reach).map(group => group.size).max() else 0)
    else panic("there are three outcomes")
}

fn gather(centers: [Vector], poles: [Vector], reach: Reach) -> List<List<Vector>> {
  claim result.size == centers.size
  claim every at, group in result { identical(group, share_of(at, centers, poles, reach)) }

  var groups = List.filled(centers.size, List<Vector>())
  for pole in poles {
    if nearest_center(pole, centers, reach) is some(at) { groups[at].push(pole) }
  }

  groups
}
