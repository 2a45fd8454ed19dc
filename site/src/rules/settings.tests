import random
import ./families { Grouping }
import ./grouping_helpers { group_planes, group_text, grouped, has_family_at, sizes_and_averages }
import ./made_up { any_pole, crowded_survey, field_survey, three_sets }
import ./sphere { plane_of }

test "the sliders keep the names that saved surveys have" {
  saved = `{"cone":12,"least_size":7,"least_percent":3}`
  settings = Settings { reach: 12, least_size: 7, least_percent: 3 }
  expect json.decode<Settings>(saved) == settings and json.encode(settings) == saved
}

test "a share is rounded up unless it's whole, and the larger slider wins" {
  // In floating point, 7% of 100 is just over 7.
  expect Settings { least_percent: 7 }.least_among(100) == 7
  expect [0, 100, 101, 400].map(count => Settings { least_percent: 5 }.least_among(count))
    == [5, 5, 6, 20]
  expect Settings { least_size: 30, least_percent: 5 }.least_among(400) == 30
  expect Settings {}.least_among(14_000) == 5
}

test "a share groups exactly as the smallest family that it comes to" (
  seed: u64,
  reach: Reach,
  least_percent: LeastPercent,
) {
  var rng = random.new(seed)
  sets = List.filled_by(1 + rng.below(6), _ => plane_of(any_pole(edit rng)))
  planes = field_survey(sets, rng.below(200), 20.0 + 180.0 * rng.float(), edit rng)
  lines = planes.map(plane => plane.label())
    + List.filled(rng.below(40), Text("wet"))
    + List.filled(rng.below(40), Text("135/60NW"))
  text = lines.join("\n")

  settings = Settings { reach, least_size: 2 + rng.below(10), least_percent }
  var needed = Int(settings.least_size)
  while 100 * needed < least_percent * planes.size { needed += 1 }
  expect group_text(text, settings) == group_text(text, Settings { reach, least_size: needed })
}

test "with a share of 5%, strays don't pass for families" {
  var rng = random.new(each(0..10))
  planes = field_survey(three_sets, each(400, 800), 60.0, edit rng)
  expect group_planes(planes, Settings {}).families.size > 3
  families = group_planes(planes, Settings { least_percent: 5 }).families
  expect families.size == 3
  expect three_sets.all(set => has_family_at(families, set, within: 4.0))
}

test "raising the smallest family changes nothing until a family has too few" (
  seed: u64,
  reach: Reach,
) {
  var rng = random.new(seed)
  planes = crowded_survey(edit rng)
  before = group_planes(planes, Settings { reach, least_size: 2 + rng.below(20) })
  if before.families.last() is some(smallest) {
    expect group_planes(planes, Settings { reach, least_size: smallest.members.size }) == before
  }
}

// Whether each family that has enough readings has one of its own afterward, with most of them.
fn large_families_stay(before: Grouping, after: Grouping, least_size: Size) -> Bool {
  large = before.families.filter(family => family.members.size >= least_size)
  heirs = large.filter_map(family => after.families.find_where(heir => {
    2 * heir.members.count(member => family.members.has(member)) > family.members.size
  }))

  Set.of(heirs).size == large.size
}

// README.md gives a rare exception, so these surveys are the same on each run.
test "raising the smallest family takes away only the families that have too few" {
  var rng = random.new(each(0..100))
  reach = each(10, 20, 30)
  planes = crowded_survey(edit rng)
  sizes: List<FamilySize> = [2, 5, 8, 12, 20, 30]
  groupings = sizes.map(least_size => group_planes(planes, Settings { reach, least_size }))
  for at, least_size in sizes {
    expect groupings[..at].all(before => large_families_stay(before, groupings[at], least_size))
  }
}

test "two crowds that are each too small can make one family between them" {
  lines = "300/30 ".repeat(84) + "135/60 175/60 ".repeat(8)
  expect grouped(lines, least_size: 8).families.size == 3
  expect sizes_and_averages(grouped(lines, least_size: 9)) == ["84 at 300/30", "16 at 155/58.4"]
}

test "a family takes in the freed readings that it reaches" {
  lines = "135/40 ".repeat(20) + "135/58 ".repeat(3) + "135/74 ".repeat(6)
  expect sizes_and_averages(grouped(lines, least_size: 9)) == ["20 at 135/40", "9 at 135/68.7"]
  raised = grouped(lines, least_size: 10)
  expect sizes_and_averages(raised) == ["23 at 135/42.3"] and raised.unassigned.size == 6
}
