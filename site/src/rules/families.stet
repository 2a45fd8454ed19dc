// Assigns the accepted readings to the families, and sums each family up.
import ./clustering { find_centers }
import ./cones { cosine_of, is_nearest, nearest_center }
import ./notebook { Entry }
import ./plane { Plane }
import ./positions { positions_of }
import ./settings { FamilySize, Reach }
import ./settling { poles_nearest }
import ./sphere { Vector, angle_between, average, plane_of, pole_of, resultant }

part families_lemmas

// `center` is the average pole, and `average` is its plane, to a tenth of a degree.
// `scatter` is the root mean square of the angles between the poles and their average, in degrees.
// `fisher_k` is larger for a tighter family, and is none if its planes are all the same.
pub data Summary { center: Vector, average: Plane, scatter: F64, fisher_k: F64? }

// Families are numbered from 1. `members` and `unassigned` are positions in the list of entries.
pub data Family { key number: Int, members: List<Size>, summary: Summary }
pub data Grouping { families: List<Family>, unassigned: List<Size> }

pub fn family_name(number: Int) -> Text { "F{number}" }

// The number of each entry's family, for a list of `entry_count` entries.
pub fn Grouping.numbers(self, entry_count: Size) -> List<Int?> {
  require @families.all(family => family.members.all(member => member < entry_count))
  claim never panics
  claim result.size == entry_count
  claim every position, found in result {
    match found {
      some(number) => any family in @families {
        family.number == number and family.members.has(position)
      }
      none => every family in @families { not family.members.has(position) }
    }
  }

  var numbers = List<Int?>.filled(entry_count, none)
  for family in @families {
    for member in family.members { numbers[member] = family.number }
  }

  numbers
}

pub spec fn Grouping.centers(self) -> [Vector] { @families.map(family => family.summary.center) }

// How many times an entry is listed, in the families and the unassigned list together.
pub spec fn times_listed(grouping: Grouping, position: Size) -> Int {
  grouping.families.sum(family => family.members.count(member => member == position))
    + grouping.unassigned.count(member => member == position)
}

// Whether an accepted reading is in the nearest family that reaches it, or else is unassigned.
spec fn is_well_assigned(grouping: Grouping, position: Size, plane: Plane, reach: Reach) -> Bool {
  centers = grouping.centers()
  pole = pole_of(plane)
  (if grouping.unassigned.has(position) { is_nearest(none, pole, centers, cosine_of(F64(reach))) })
    and every at, family in grouping.families {
      if family.members.has(position) { is_nearest(at, pole, centers, cosine_of(F64(reach))) }
    }
}

// Whether a family's average is that of its own readings, to within a billionth of a degree.
spec fn has_own_average(family: Family, entries: [Entry]) -> Bool {
  center = family.summary.center
  planes = family.members.filter_map(member => entries.get(member)?.plane())
  family.summary.average == plane_of(center)
    and angle_between(center, average(sorted_poles(planes), center)) <= 1e-9
}

pub fn count_accepted(entries: [Entry]) -> Size {
  claim result == entries.filter_map(entry => entry.plane()).size

  entries.count(entry => entry.outcome is :accepted(_))
}

// A family has at least `least_size` readings, each within `reach` of their average.
pub fn group(entries: [Entry], reach: Reach, least_size: FamilySize) -> Grouping {
  // An accepted reading is listed exactly once. One that's held, unreadable or waiting never is.
  claim every position in 0..entries.size {
    times_listed(result, position) == if entries[position].outcome is :accepted(_) { 1 } else { 0 }
  }

  // Nothing is listed that isn't an entry.
  claim result.unassigned.all(position => position < entries.size)
  claim every family in result.families { family.members.all(member => member < entries.size) }

  claim every position, entry in entries {
    if entry.plane() is some(plane) { is_well_assigned(result, position, plane, reach) }
  }

  // Each family is large enough, has its own readings' average, and is numbered by its size.
  claim every at, family in result.families {
    family.number == at + 1
      and family.members.size >= least_size
      and (at == 0 or family.members.size <= result.families[at - 1].members.size)
      and has_own_average(family, entries)
  }

  // No two averages are closer than the reach, give or take a billionth of a degree.
  claim every later, family in result.families {
    every other in result.families[..later] {
      angle_between(other.summary.center, family.summary.center) >= F64(reach) - 1e-9
    }
  }

  // The averages depend on nothing but the accepted planes and those two numbers.
  claim identical(result.centers(), find_centers(accepted_poles(entries), reach, least_size))

  // The prover can't see that an arctangent gives a dip of 90° at most.
  claim never panics except [plane_of]
  claim terminates

  poles = accepted_poles(entries)
  centers = find_centers(poles, reach, least_size)
  memberships = entries.map(entry => membership_of(entry, centers, reach))

  var families = List<Family>()
  for at, center in centers {
    invariant every position in 0..entries.size {
      families.sum(family => family.members.count(member => member == position))
        == if memberships[position] is :family(own) and own < at { 1 } else { 0 }
    }

    invariant families.size == at
    invariant every i, family in families {
      family.number == i + 1
        and identical(family.summary.center, centers[i])
        and family.summary.average == plane_of(centers[i])
        and family.members == positions_of(:family(i), memberships)
    }

    members = positions_of(:family(at), memberships)
    planes = members.filter_map(member => entries[member].plane())
    families.push(Family { number: at + 1, members, summary: summarize(planes, center) })
  }

  prove every at, family in families {
    own_poles = poles_nearest(at, centers, poles, reach)
    own_poles.size == family.members.size
      and identical(
        own_poles,
        sorted_poles(family.members.filter_map(member => entries.get(member)?.plane())),
      )
  } by {
    family_has_the_nearest_poles(entries, memberships, centers, reach, at, family.members)
  }

  grouping = Grouping { families, unassigned: positions_of(:unassigned, memberships) }
  prove identical(grouping.centers(), centers)
  prove every position, membership in memberships {
    grouping.unassigned.has(position) == (membership == :unassigned)
  }

  grouping
}

// Sums of floats depend on their order, so the search is always given the poles in this one.
pub fn in_order(planes: [Plane]) -> List<Plane> {
  planes.sorted_by(plane => (plane.direction, plane.dip))
}

fn sorted_poles(planes: [Plane]) -> List<Vector> { in_order(planes).map(pole_of) }

fn accepted_poles(entries: [Entry]) -> List<Vector> {
  sorted_poles(entries.filter_map(entry => entry.plane()))
}

type Membership = family(Size) | unassigned | not_accepted

fn membership_of(entry: Entry, centers: [Vector], reach: Reach) -> Membership {
  plane = entry.plane() else return :not_accepted
  :family(nearest_center(pole_of(plane), centers, reach) else return :unassigned)
}

fn summarize(planes: [Plane], center: Vector) -> Summary {
  poles = planes.map(pole_of)
  count = F64(poles.size)
  scatter = (poles.sum(pole => angle_between(pole, center).powi(2)) / count).sqrt()
  shortfall = count - resultant(poles, center).length()
  is_uniform = planes.all(plane => plane == planes[0])
  Summary {
    center,
    average: plane_of(center),
    scatter,
    fisher_k: if is_uniform { none } else { (count - 1.0) / shortfall },
  }
}
