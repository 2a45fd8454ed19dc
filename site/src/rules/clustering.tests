// What the search finds. The rules that every grouping keeps are tested in families.tests.
import random
import ./grouping_helpers {
  group_planes, grouped, has_family_at, member_lists, numbers, sizes_and_averages,
}
import ./made_up {
  any_pole, away_from, crowd_within, drawn_about, field_survey, fisher_set, fits_the_reach,
  fitting_crowd, survey_from, three_sets,
}
import ./plane { Plane }
import ./settings { Settings }
import ./sphere { plane_of, pole_of, resultant }

test "just enough readings, all within reach of their average, are a family" {
  expect sizes_and_averages(grouped("100/40 100/41 100/42 100/45 100/66")) == ["5 at 100/46.7"]
}

test "a narrower reach splits neighbors" {
  lines = "100/49 100/50 100/51 100/64 100/65 100/66"
  expect grouped(lines, least_size: 3).families.size == 1
    and grouped(lines, reach: 8, least_size: 3).families.size == 2
}

test "crowds that are farther apart than the reach are two families, and nearer ones are one" {
  far = "100/48 100/49 100/50 100/51 100/52 100/74 100/75 100/76 100/77 100/78"
  near = "100/48 100/49 100/50 100/51 100/52 100/62 100/63 100/64 100/65 100/66"
  expect sizes_and_averages(grouped(far)) == ["5 at 100/50", "5 at 100/76"]
  expect sizes_and_averages(grouped(near)) == ["10 at 100/57"]
  expect sizes_and_averages(grouped(near, reach: 8)) == ["5 at 100/50", "5 at 100/64"]
}

// In floating point, the first two averages come out a hair closer than 6°.
test "averages that are exactly the reach apart stay separate families" {
  lines = "150/29 150/29 150/35 150/35 150/41 150/41 150/47 150/50"
  expect sizes_and_averages(grouped(lines, reach: 6, least_size: 2))
    == ["2 at 150/29", "2 at 150/35", "2 at 150/41", "2 at 150/48.5"]
}

test "two sets that are exactly the reach apart are two families, whichever way they dip" {
  direction = each(0..360)
  lines = "{direction}/30 {direction}/50 ".repeat(5)
  expect grouped(lines).families.map(family => family.members.size) == [5, 5]
}

// Its halves, of 6 and 5, settle 19.8° apart, and a center between them ends up with too few.
test "a loose crowd isn't lost when its halves are joined" {
  lines = """
    005/84 006/82 008/77 011/61 011/62 012/85 017/77 048/59 079/43 118/72 130/85
    178/74 182/74 190/82 191/82 200/85 205/74 282/45 287/35 297/27 303/29 307/50
    312/47 316/44 324/64 330/46 338/69 340/83 345/61 347/85 350/58 350/63 351/42
    """
  expect sizes_and_averages(grouped(lines))
    == ["8 at 011.1/87", "8 at 351.1/67.3", "8 at 305.2/39.4"]
}

test "the three sets of a survey with strays are its three largest families" {
  var rng = random.new(each(0..20))
  planes = field_survey(three_sets, each(800, 1500), 60.0, edit rng)
  largest = group_planes(planes, Settings {}).families[..3]
  expect three_sets.all(set => has_family_at(largest, set, within: 4.0))
}

test "a crowd that fits the reach is one family" (seed: u64, reach: Reach, extra: u8) {
  var rng = random.new(seed)
  set = plane_of(any_pole(edit rng))

  // The crowd's scatter is about half the reach, as it is for a K of 60 and a reach of 20°.
  degrees = F64(reach)
  planes = field_survey([set], 600, 60.0 * (20.0 / degrees).powi(2), edit rng)
  largest = group_planes(planes, Settings { reach, least_size: 2 + extra % 9 }).families[0]
  expect has_family_at([largest], set, within: degrees / 5.0)
  for at, plane in planes {
    if angle_between(pole_of(plane), pole_of(set)) < degrees / 3.0 {
      expect largest.members.has(at)
    }
  }
}

test "readings that all lie within reach of their average, and are enough, are a family" (
  seed: u64,
  reach: Reach,
  extra: u8,
) {
  var rng = random.new(seed)
  degrees = F64(reach)
  middle = pole_of(plane_of(any_pole(edit rng)))
  settings = Settings { reach, least_size: 2 + extra % 12 }
  planes = crowd_within(middle, degrees, settings.least_size, edit rng)
  own_average = resultant(planes.map(pole_of), middle)
  fits = planes.all(plane => angle_between(pole_of(plane), own_average) < degrees - 1e-6)
  if fits { expect group_planes(planes, settings).unassigned.is_empty() }
}

test "a crowd that fits the reach and stands alone is never one family that lacks some of it" (
  seed: u64,
  reach: Reach,
) {
  var rng = random.new(seed)
  degrees = F64(reach)
  crowd = fitting_crowd(2 + rng.below(40), degrees, edit rng)
  others = survey_from(rng.next()).filter(other => {
    crowd.all(own => angle_between(pole_of(own), pole_of(other)) > 2.0 * degrees)
  })

  grouping =
    group_planes(crowd + others, Settings { reach, least_size: 2 + rng.below(crowd.size - 1) })
  own = member_lists(grouping).filter(members => members[0] < crowd.size)
  expect own.size > 1 or own == [numbers(0, crowd.size)]
}

test "no made-up set of 12 that fits the reach is one family of fewer" {
  var rng = random.new(1), tried = 0
  while tried < 200 {
    planes = fisher_set(Plane(135, 50), 12, 30.0, edit rng)
    if not fits_the_reach(planes, 20.0) { continue }
    tried += 1
    families = member_lists(group_planes(planes, Settings {}))
    expect families.size > 1 or families == [numbers(0, 12)]
  }
}

test "a small, tight crowd beside a large one is a family of its own" {
  large = "100/28 100/32 100/36 100/38 100/40 100/40 100/42 100/44 100/48 100/52 ".repeat(4)
  small = "100/69 100/70 100/70 100/70 100/70 100/71"
  expect sizes_and_averages(grouped(large + small)) == ["40 at 100/40", "6 at 100/70"]
}

test "crowds with a gap between them are separate families, however unequal" (
  seed: u64,
  reach: Reach,
) {
  var rng = random.new(seed)
  degrees = F64(reach)
  middle = pole_of(plane_of(any_pole(edit rng)))
  beside = away_from(middle, (1.5 + 0.7 * rng.float()) * degrees, edit rng)
  large = crowd_within(middle, 0.65 * degrees, 80 + rng.below(400), edit rng)
  small = crowd_within(beside, 0.2 * degrees, 5 + rng.below(6), edit rng)
  grouping = group_planes(large + small, Settings { reach })
  expect grouping.families.map(family => family.members.size) == [large.size, small.size]
  expect grouping.families[1].members.all(member => member >= large.size)
}

// The search starts from a sample of a large survey, which may have none of these five.
test "a small crowd that stands alone is a family, however large the survey" {
  set_time_limit(120s)
  var rng = random.new(each(0..6))
  crowd = [Plane(158, 10), Plane(159, 11), Plane(160, 9), Plane(161, 10), Plane(162, 10)]
  others = field_survey(three_sets, each(2500, 6000), 60.0, edit rng)
    .filter(plane => angle_between(pole_of(plane), pole_of(Plane(160, 10))) > 25.0)
  grouping = group_planes(crowd + others, Settings {})
  expect grouping.families.any(family => family.members == [0, 1, 2, 3, 4])
}

test "the fringe of a loose crowd doesn't become a second family" {
  var rng = random.new(each(0..20))
  middle = pole_of(Plane(160, 60))
  planes = List.filled_by(each(100, 300), _ => plane_of(drawn_about(middle, 20.0, edit rng)))
  expect group_planes(planes, Settings {}).families.size == 1
}

// Raising a slider can't mend a set that's been cut, so no peak of a few strays may cut one.
test "strays seldom cut a loose set in two" {
  (fisher_k, reach) = each((20.0, 20), (60.0, 10))
  whole = numbers(0, 40).count(seed => {
    var rng = random.new(seed)
    planes = field_survey(three_sets, 800, fisher_k, edit rng)
    grouping = group_planes(planes, Settings { reach, least_percent: 5 })
    grouping.families.size == 3 and three_sets.all(set => has_family_at(grouping.families, set))
  })

  expect whole >= 34
}
