// Guesses where centers should start. No proof rests on a guess, so a poor one can miss a family,
// but can't break a rule about those that are found.
import ./cones { cosine_of, count_within, nearest_center, nearest_within, twice, within }
import ./settings { Reach }
import ./settling { fewest_poles, settle_and_join }
import ./sphere { Vector, average, closeness }

// A climb only finds where a center starts, so no harm comes of cutting it short.
const most_climbs = 200

// Ranking poles by their crowds is slow, so a larger survey ranks an even sample of this many.
const most_seeds = 1000

// This many poles often lie close together in a fringe, by chance.
const chance_knot = 4

// Climbs to a peak from each pole in turn, starting with the most crowded. The fringe of a family
// climbs to that family's own peak, so it doesn't become a second family.
pub fn find_peaks(poles: [Vector], cosine: F64) -> List<Vector> {
  ranked = seeds(poles, cosine)
  var peaks = List<Vector>(), starts = List<Vector>()
  for at, seed in ranked + poles {
    if peaks.any(other => closeness(seed, other) > cosine) { continue }

    // A sample can miss a small crowd, so go on to each pole that no climb started within reach of.
    if at >= ranked.size and starts.any(start => closeness(seed, start) > cosine) { continue }
    starts.push(seed)
    var peak = climb(seed, poles, cosine)

    // A pole that's alone in its reach can't climb. But it may be up to twice the reach from
    // others, and still within reach of their average, so it's tried again from there.
    if count_within(cosine, peak, poles) < fewest_poles {
      peak = climb(average(within(twice(cosine), seed, poles), seed), poles, cosine)
    }

    is_new = peaks.all(other => closeness(peak, other) <= cosine)
    if is_new and count_within(cosine, peak, poles) >= fewest_poles { peaks.push(peak) }
  }

  peaks
}

fn seeds(poles: [Vector], cosine: F64) -> List<Vector> {
  var ranked = List<(Int, Vector)>()
  for at in 0..poles.size by poles.size / most_seeds + 1 {
    ranked.push((count_within(cosine, poles[at], poles), poles[at]))
  }

  ranked.sorted_by(seed => -seed.0).map(seed => seed.1)
}

// Moves a cone to the average of the poles inside it, until it stays put. This is "mean shift".
fn climb(start: Vector, poles: [Vector], cosine: F64) -> Vector {
  var center = start
  for _ in 0..most_climbs {
    next = average(within(cosine, center, poles), center)
    if next == center { break }
    center = next
  }

  center
}

// A peak of a few strays can slide into a loose crowd as it settles, and cut it in two. So of the
// centers that end up nearest to one peak, this keeps just the largest.
pub fn one_for_each_peak(peaks: [Vector], poles: [Vector], reach: Reach) -> List<Vector> {
  var centers = settle_and_join(peaks, poles, reach)
  loop {
    decreases centers.size

    nearest = centers.map(center => nearest_center(center, peaks, reach))
    var kept = List<Vector>()
    for at, center in centers {
      if nearest[at] is none or not nearest[..at].has(nearest[at]) { kept.push(center) }
    }

    if kept.size == centers.size { return centers }
    centers = settle_and_join(kept, poles, reach)
  }
}

// A climb from a small crowd slides up to any larger one whose fringe is in its cone. So this looks
// again with half the reach, among the poles that no center reaches.
pub fn overlooked_peaks(centers: [Vector], poles: [Vector], reach: Reach) -> List<Vector> {
  cosine = cosine_of(F64(reach))
  half_cosine = cosine_of(F64(reach) / 2.0)
  strays = poles.filter(pole => nearest_within(pole, centers, cosine) is none)

  // A fringe has peaks too, by chance. But a center there would draw on the poles all round it,
  // whereas a crowd makes up at least two thirds of its own family, and a tiny one all of it.
  find_peaks(strays, half_cosine).filter(peak => {
    drawn = poles.count(pole => {
      pull = closeness(pole, peak)
      pull > cosine and nearest_within(pole, centers, pull) is none
    })

    own = count_within(half_cosine, peak, strays)
    if own <= chance_knot { own >= drawn } else { 3 * own >= 2 * drawn }
  })
}

// Another resting place for a center, where it keeps its group and gains only unassigned poles.
pub fn center_with_more(
  at: Size,
  group: [Vector],
  centers: [Vector],
  poles: [Vector],
  cosine: F64,
) -> Vector? {
  // A crowd that fits in a cone is all within twice the reach of any of its own poles. If it stands
  // alone, nothing else is, so the climb starts at the crowd's own average and stays there.
  member = try group.first()
  around = within(twice(cosine), member, poles)
  middle = climb(average(around, member), around, cosine)

  // If it reached any pole that the climb didn't see, it could slide on into a neighbor.
  reached = within(cosine, middle, poles)
  is_at_rest = reached.size == count_within(cosine, middle, around)
  has_more = reached.size > group.size and count_within(cosine, middle, group) == group.size
  takes_none = reached.all(pole => (nearest_within(pole, centers, cosine) else at) == at)
  if is_at_rest and has_more and takes_none { middle } else { none }
}
