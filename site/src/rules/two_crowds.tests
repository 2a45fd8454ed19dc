import random
import ../helpers { poles_at }
import ./grouping_helpers { group_planes, has_family_at, member_lists, numbers }
import ./made_up { any_pole, away_from, crowd_within, fisher_set }
import ./plane { Plane }
import ./settings { Settings }
import ./sphere { plane_of, pole_of }

// Each has a spread of 5°, so ten readings need 22.5° between the averages, and twenty need 20°.
test "the fewer the readings, the further apart two crowds have to be" {
  (count, needed) = each((10, 22.5), (20, 20.0), (100, 18.0))
  first = poles_at([25.0, 35.0], copies: 100)
  expect are_two_crowds(first, poles_at([25.1 + needed, 35.1 + needed], copies: count / 2))
  expect not are_two_crowds(first, poles_at([24.9 + needed, 34.9 + needed], copies: count / 2))
}

test "nine readings aren't well measured, however tight" {
  expect are_two_crowds(poles_at([30.0], copies: 10), poles_at([60.0], copies: 10))
  expect not are_two_crowds(poles_at([30.0], copies: 10), poles_at([60.0], copies: 9))
}

test "the halves of an even band aren't two crowds, however many readings it has" {
  dips = List.filled_by(40, at => 20.0 + F64(at))
  copies = each(1, 10, 100)
  expect not are_two_crowds(
    poles_at(dips[..20], copies: copies),
    poles_at(dips[20..], copies: copies),
  )
}

test "scatter across the line between two crowds doesn't count against them" {
  (left, right) = (pole_of(Plane(115, 90)), pole_of(Plane(155, 90)))
  (near_left, near_right) = (pole_of(Plane(115, 68)), pole_of(Plane(155, 68)))
  expect are_two_crowds(
    List.filled(5, left) + List.filled(5, -right),
    List.filled(5, near_left) + List.filled(5, near_right),
  )
}

test "well-measured crowds with a gap between them are two families, at any reach" (
  seed: u64,
  reach: Reach,
) {
  var rng = random.new(seed)
  degrees = F64(reach)
  middle = pole_of(plane_of(any_pole(edit rng)))
  beside = away_from(middle, (1.25 + 0.75 * rng.float()) * degrees, edit rng)
  first = crowd_within(middle, 0.5 * degrees, 40 + rng.below(80), edit rng)
  second = crowd_within(beside, 0.5 * degrees, 40 + rng.below(80), edit rng)
  expect member_lists(group_planes(first + second, Settings { reach }))
    == [numbers(0, first.size), numbers(first.size, first.size + second.size)]
}

test "sets that are 30° apart, and whose fringes meet, each have a family" {
  sets: List<(Plane, Size)> = each(
    [(Plane(135, 50), 200), (Plane(135, 80), 100)],
    [(Plane(135, 75), 200), (Plane(315, 75), 100)],
    [(Plane(135, 20), 100), (Plane(135, 50), 150), (Plane(135, 80), 100)],
    [(Plane(135, 50), 100), (Plane(135, 80), 100), (Plane(164, 68), 100)],
  )
  found = numbers(0, 100).count(seed => {
    var rng = random.new(seed)
    planes = sets.flat_map(((set, count)) => fisher_set(set, count, 60.0, edit rng))
    grouping = group_planes(planes, Settings {})
    sets.all(((set, _)) => has_family_at(grouping.families, set))
  })

  expect found >= 80
}

test "one loose set is seldom cut in two" {
  count = each(20, 50, 200)
  cut = numbers(0, 100).count(seed => {
    var rng = random.new(seed)
    grouping = group_planes(fisher_set(Plane(135, 50), count, 30.0, edit rng), Settings {})
    grouping.families.count(family => 5 * family.members.size > count) >= 2
  })

  expect cut <= 5
}
