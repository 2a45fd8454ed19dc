// Shares the accepted readings out among the families, and sums each family up.
import ./clustering { Settings, find_centers, nearest_center }
import ./notebook { Entry }
import ./plane { Plane }
import ./sphere { Vector, angle_between, plane_of, pole_of, resultant }

// `scatter` is the root mean square of the angles between the poles and their average, in degrees.
// `fisher_k` is larger for a tighter family, and is none if its planes are all the same.
pub data Summary { average: Plane, scatter: F64, fisher_k: F64? }

// Families are numbered from 1. `members` and `unassigned` are positions in the list of entries.
pub data Family { key number: Int, members: List<Size>, summary: Summary }
pub data Grouping { families: List<Family>, unassigned: List<Size> }

pub fn family_name(number: Int) -> Text { "F{number}" }

// The number of each entry's family, for a list of `entry_count` entries.
pub fn Grouping.numbers(self, entry_count: Size) -> List<Int?> {
  var numbers = List<Int?>.filled(entry_count, none)
  for family in @families {
    for member in family.members { numbers[member] = family.number }
  }

  numbers
}

// How many times an entry is listed, in the families and the unassigned list together.
spec fn times_listed(grouping: Grouping, position: Size) -> Int {
  grouping.families.sum(family => family.members.count(member => member == position))
    + grouping.unassigned.count(member => member == position)
}

pub fn group(entries: [Entry], settings: Settings) -> Grouping {
  // An accepted reading is listed exactly once. One that's held, unreadable or waiting never is.
  claim every position in 0..entries.size {
    times_listed(result, position) == if entries[position].outcome is :accepted(_) { 1 } else { 0 }
  }

  centers = find_centers(entries.filter_map(entry => entry.plane()), settings)
  places = entries.map(entry => place_of(entry, centers, settings))

  var families = List<Family>()
  for at, center in centers {
    invariant every position in 0..entries.size {
      families.sum(family => family.members.count(member => member == position))
        == if places[position] is :family(own) and own < at { 1 } else { 0 }
    }

    members = positions_of(:family(at), places)
    planes = members.filter_map(member => entries[member].plane())
    families.push(Family { number: at + 1, members, summary: summarize(planes, center) })
  }

  Grouping { families, unassigned: positions_of(:unassigned, places) }
}

type Place = family(Size) | unassigned | not_accepted

fn place_of(entry: Entry, centers: [Vector], settings: Settings) -> Place {
  plane = entry.plane() else return :not_accepted
  :family(nearest_center(pole_of(plane), centers, settings) else return :unassigned)
}

fn positions_of(wanted: Place, places: [Place]) -> List<Size> {
  claim every position in 0..places.size {
    result.count(found => found == position) == if places[position] == wanted { 1 } else { 0 }
  }

  var positions = List<Size>()
  for at, place in places {
    invariant every position in 0..places.size {
      positions.count(found => found == position)
        == if position < at and places[position] == wanted { 1 } else { 0 }
    }

    if place == wanted { positions.push(at) }
  }

  positions
}

fn summarize(planes: [Plane], center: Vector) -> Summary {
  poles = planes.map(pole_of)
  count = F64(poles.size)
  scatter = (poles.sum(pole => angle_between(pole, center).powi(2)) / count).sqrt()
  shortfall = count - resultant(poles, center).length()
  is_uniform = planes.all(plane => plane == planes[0])
  Summary {
    average: plane_of(center),
    scatter,
    fisher_k: if is_uniform { none } else { (count - 1.0) / shortfall },
  }
}
