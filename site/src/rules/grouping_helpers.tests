// Groups readings for the tests, and says what came of them.
import ../helpers { dip_directions }
import ./families { Family, Grouping }
import ./plane { Plane }
import ./sections { divide }
import ./settings { FamilySize, Reach, Settings }
import ./sphere { angle_between, pole_of }
import ./stretches { Stretches }

// Groups a survey that has no stretches, by the call that the page makes.
pub fn group_text(text: Str, settings: Settings) -> Grouping {
  divide(dip_directions(text).entries(), Stretches(), settings)[0].grouping
}

pub fn group_planes(planes: [Plane], settings: Settings) -> Grouping {
  group_text(planes.map(plane => plane.label()).join("\n"), settings)
}

// Here spaces part the readings.
pub fn grouped(
  readings: Str,
  reach: Reach = Settings {}.reach,
  least_size: FamilySize = Settings {}.least_size,
) -> Grouping {
  group_text(readings.replace(" ", "\n"), Settings { reach, least_size })
}

// Whether one of the families has its average less than `within` degrees from a set.
pub fn has_family_at(families: [Family], set: Plane, within: F64 = 5.0) -> Bool {
  families.any(family => angle_between(pole_of(family.summary.average), pole_of(set)) < within)
}

pub fn sizes_and_averages(grouping: Grouping) -> List<Text> {
  grouping.families.map(family => "{family.members.size} at {family.summary.average.label()}")
}

// The members of each family, in the order of the readings.
pub fn member_lists(grouping: Grouping) -> List<List<Size>> {
  grouping.families.map(family => family.members).sorted()
}

pub fn numbers(from: Size, to: Size) -> List<Size> { List.filled_by(to - from, at => from + at) }
