// Takes any starts, however they were guessed, to centers that keep the rules about families. Those
// rules rest on what's proved here.
import ./cones { nearest_center, rounding }
import ./settings { Reach }
import ./sphere { Vector, angle_between, average }

// A center is kept if it has this many poles, whatever the sliders ask for.
pub const fewest_poles = 2

// Centers usually settle in a few rounds, but take hundreds among many poles that have no crowds.
const most_rounds = 10_000

// The poles that go to the center at this position.
pub spec fn poles_nearest(at: Int, centers: [Vector], poles: [Vector], reach: Reach) -> [Vector] {
  poles.filter(pole => nearest_center(pole, centers, reach) is some(own) and own == at)
}

// Whether each center has enough poles, and no more than the one before, and is their average to
// within a billionth of a degree.
pub spec fn is_settled(centers: [Vector], poles: [Vector], reach: Reach) -> Bool {
  every at, center in centers {
    own_poles = poles_nearest(at, centers, poles, reach)
    own_poles.size >= fewest_poles
      and (at == 0 or own_poles.size <= poles_nearest(at - 1, centers, poles, reach).size)
      and angle_between(center, average(own_poles, center)) <= 1e-9
  }
}

pub spec fn are_all_apart(centers: [Vector], reach: Reach) -> Bool {
  every later in 0..centers.size {
    every earlier in 0..later { are_apart(centers[earlier], centers[later], reach) }
  }
}

// Settles the starts on their averages, and joins any two centers that end up closer than the
// reach.
pub fn settle_and_join(starts: [Vector], poles: [Vector], reach: Reach) -> List<Vector> {
  claim are_all_apart(result, reach) and is_settled(result, poles, reach)
  claim result.size <= starts.size

  var centers = settle_on_averages(starts, poles, reach)

  // The peaks start out apart, but one that's made of strays can slide into a crowd as it settles,
  // and take half of it. Each join leaves fewer centers, so this ends.
  while close_pair(centers, reach) is some((kept, dropped)) {
    decreases centers.size

    centers = join(kept, dropped, centers, poles, reach)
  }

  centers
}

// Cones may overlap. So give each pole to its nearest center, and move each center to the average
// of its own poles, until nothing changes. A center is dropped if it's left with too few, or if
// it's still moving after `round_limit` rounds, since it isn't then any family's average.
pub fn settle_on_averages(
  take centers: List<Vector>,
  poles: [Vector],
  reach: Reach,
  round_limit: Size = most_rounds,
) -> List<Vector> {
  claim is_settled(result, poles, reach)
  claim result.size <= old centers.size
  claim terminates

  var rounds = 0
  loop {
    decreases (centers.size, round_limit - rounds)

    groups = gather(centers, poles, reach)
    positions = List.filled_by(centers.size, at => at)
    order = positions.sorted_by(at => -groups[at].size)
    smallest = order.last() else return centers
    if groups[smallest].size < fewest_poles {
      _ = centers.remove(smallest)
      continue
    }

    moved = positions.map(at => average(groups[at], centers[at]))
    moving = order.last_where(at => not are_same(centers[at], moved[at]))
    if moving is none and order == positions {
      // The centers are in order of size, so none is smaller than the last, which has enough.
      prove every at in 0..centers.size { order[at] == at }
      prove every at in 1..centers.size { groups[order[at]].size <= groups[order[at - 1]].size }
      prove every at in 1..centers.size { groups[at].size <= groups[at - 1].size }
      prove every at in 0..centers.size { groups[at].size >= fewest_poles }
      prove every at in 0..centers.size { are_same(centers[at], moved[at]) }
      prove every at in 0..centers.size {
        identical(moved[at], average(poles_nearest(at, centers, poles, reach), centers[at]))
      }

      return centers
    }

    if rounds == round_limit {
      _ = centers.remove(moving else smallest)
      rounds = 0
    } else {
      // A pole that's halfway between two centers goes to the first, so sorting takes a round too.
      centers = if moving is none { order.map(at => centers[at]) } else { moved }
      rounds += 1
    }
  }
}

fn are_same(a: Vector, b: Vector) -> Bool { angle_between(a, b) <= rounding }

fn are_apart(a: Vector, b: Vector, reach: Reach) -> Bool {
  angle_between(a, b) >= F64(reach) - rounding
}

// The positions of two centers that are closer to each other than the reach.
pub fn close_pair(centers: [Vector], reach: Reach) -> (Size, Size)? {
  claim if result is some((earlier, later)) { earlier < later < centers.size }
  claim (result is none) == are_all_apart(centers, reach)

  for later in 0..centers.size {
    for earlier in 0..later {
      if not are_apart(centers[earlier], centers[later], reach) { return (earlier, later) }
    }
  }

  none
}

// Puts one center in place of two, and settles again. Their joint average is the natural start, but
// in a loose crowd it may reach too few poles to survive. So each half's own center is tried too,
// and the start that keeps most of the crowd in one family wins.
fn join(
  kept: Size,
  dropped: Size,
  centers: [Vector],
  poles: [Vector],
  reach: Reach,
) -> List<Vector> {
  proved require kept < dropped < centers.size
  claim is_settled(result, poles, reach)
  claim result.size < centers.size

  groups = gather(centers, poles, reach)
  both = groups[kept] + groups[dropped]
  outcomes = [average(both, centers[kept]), centers[kept], centers[dropped]].map(start => {
    var fewer: List<Vector> = centers
    fewer[kept] = start
    _ = fewer.remove(dropped)
    settle_on_averages(fewer, poles, reach)
  })

  outcomes.max_by(outcome => gather(outcome, both, reach).map(group => group.size).max() else 0)
    else panic("there are three outcomes")
}

// Each center's poles.
pub fn gather(centers: [Vector], poles: [Vector], reach: Reach) -> List<List<Vector>> {
  claim result.size == centers.size
  claim every at, group in result { identical(group, poles_nearest(at, centers, poles, reach)) }

  var groups = List.filled(centers.size, List<Vector>())
  for pole in poles {
    if nearest_center(pole, centers, reach) is some(at) { groups[at].push(pole) }
  }

  groups
}
