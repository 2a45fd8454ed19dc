import random
import ./angles { Azimuth, Degrees, Dip, opposite }
import ./grouping_helpers { group_planes, grouped, has_family_at }
import ./made_up { any_pole, field_survey, survey_from, three_sets, to_whole_degrees }
import ./settings { Settings }

test "two crowds, a stray, a held reading and a mistake" {
  grouping =
    grouped("270/20 100/50 100/60 010/80 100/70 270/30 100/60W 270/40 100/60 100/99", least_size: 3)
  expect grouping.families.map(family => family.members) == [[1, 2, 4, 8], [0, 5, 7]]
  expect grouping.families.map(family => family.summary.average) == [Plane(100, 60), Plane(270, 30)]
  expect grouping.unassigned == [3]

  // The angles from the average are 10, 0, 10 and 0, and K is 3 / (4 - 2 - 2 cos 10°).
  expect grouping.families[0].summary.scatter.is_near(7.0711, 0.0001)
  expect (grouping.families[0].summary.fisher_k else 0.0).is_near(98.73, 0.01)
}

test "an average across north points north" {
  expect grouped("355/60 000/60 005/60", least_size: 3).families[0].summary.average.direction == 0
}

test "nearly flat planes are close, whichever way they dip" {
  expect grouped("000/04 090/04 180/04 270/04", least_size: 3).families
      .map(family => family.summary.average)
    == [Plane(0, 0)]
}

test "identical readings have no scatter and no K" {
  summary = grouped("100/60 100/60 100/60", least_size: 3).families[0].summary
  expect summary.scatter < 1e-9 and summary.fisher_k is none
}

test "no readings, or too few, make no family" {
  expect grouped("", least_size: 3) == Grouping { families: [], unassigned: [] }
  expect grouped("100/60 100/61", least_size: 3) == Grouping { families: [], unassigned: [0, 1] }
}

test "steep planes that lean opposite ways share an upright family, in every direction" {
  direction = Azimuth(Degrees.units(100 * each(0..360)))
  back = opposite(direction)
  planes = [Plane(direction, 88), Plane(back, 88), Plane(direction, 84), Plane(back, 84)]
  grouping = group_planes(planes, Settings { least_size: 3 })
  expect grouping.families.map(family => family.members) == [[0, 1, 2, 3]]
  expect grouping.families[0].summary.average == Plane(direction, 90)
  expect grouping.families[0].summary.scatter.is_near(20.0.sqrt(), 1e-6)
}

test "gentler planes that lean opposite ways don't" {
  expect grouped("090/60 090/61 090/62 270/60 270/61 270/62", least_size: 3).families.size == 2
}

fn expect_promises_kept(planes: [Plane], settings: Settings) {
  grouping = group_planes(planes, settings)

  // The table's averages are rounded to a tenth of a degree, so work out the exact ones.
  averages = grouping.families.map(family => {
    shown = pole_of(family.summary.average)
    exact = resultant(family.members.map(member => pole_of(planes[member])), shown)
    expect angle_between(exact, shown) <= 0.08
    expect angle_between(exact, family.summary.center) <= 1e-6
    exact
  })

  slack = 1e-6
  reach = F64(settings.reach)
  for at, family in grouping.families {
    expect family.members.size >= settings.least_size
    expect at == 0 or family.members.size <= grouping.families[at - 1].members.size
    expect averages[..at].all(other => angle_between(other, averages[at]) >= reach - slack)
    var squares = 0.0
    for member in family.members {
      pole = pole_of(planes[member])
      own = angle_between(pole, averages[at])
      squares += own * own
      expect own <= reach + slack
      expect averages.all(other => angle_between(pole, other) >= own - slack)
    }

    expect family.summary.scatter.is_near((squares / F64(family.members.size)).sqrt(), slack)
  }

  for stray in grouping.unassigned {
    expect averages.all(other => angle_between(pole_of(planes[stray]), other) >= reach - slack)
  }
}

fn expect_order_ignored(planes: [Plane], settings: Settings) {
  forward = group_planes(planes, settings).families
  backward = group_planes(planes.reversed(), settings).families
  expect forward.map(family => (family.summary.average, family.members)) == backward.map(
    family => (
      family.summary.average,
      family.members.map(at => Size(planes.size - 1 - at)).reversed(),
    )
  )
}

test "families keep their promises" (seed: u64, reach: Reach, extra: u8) {
  expect_promises_kept(survey_from(seed), Settings { reach, least_size: 2 + extra % 29 })
}

test "the order of the readings doesn't matter" (seed: u64, reach: Reach, extra: u8) {
  expect_order_ignored(survey_from(seed), Settings { reach, least_size: 2 + extra % 29 })
}

test "families keep their promises among strays, in either order" (
  seed: u64,
  reach: Reach,
  extra: u8,
) {
  var rng = random.new(seed)
  settings = Settings { reach, least_size: 2 + extra % 9 }
  sets = List.filled_by(1 + rng.below(4), _ => plane_of(any_pole(edit rng)))
  planes = field_survey(sets, 400, 20.0 + 180.0 * rng.float(), edit rng)
  expect_promises_kept(planes, settings)
  expect_order_ignored(planes, settings)
}

// 160/19 ends up exactly halfway between two averages, so it goes to whichever comes first.
test "a reading on the border between two families counts toward the one that lists it" {
  dips: List<Dip> = [8, 10, 13, 14, 16, 19, 22, 23, 24, 26, 27, 30, 35, 35]
  expect_promises_kept(dips.map(dip => Plane(160, dip)), Settings { reach: 6, least_size: 2 })
}

// With no crowds to hold them, these averages drift for more than 200 rounds.
test "a survey that's slow to settle still gets its families' own averages" {
  set_time_limit(120s)
  var rng = random.new(1215)
  planes = List.filled_by(6000, _ => to_whole_degrees(plane_of(any_pole(edit rng))))
  settings = Settings { reach: 35 }
  expect_promises_kept(planes, settings)

  // Giving up on an average would keep the promises too, but would lose its family.
  expect group_planes(planes, settings).families.size == 8
}

// If it were left to rounding, the dips of 2° and 14° could go in and out by turns, for ever.
test "readings that are exactly the reach from their average don't cost it its family" {
  direction = Azimuth(Degrees.units(100 * each(0..360)))
  dips: List<Dip> = [2, 4, 6, 8, 8, 10, 12, 14, 16]
  planes = dips.map(dip => Plane(direction, dip))
  settings = Settings { reach: 6, least_size: 6 }
  expect group_planes(planes, settings).families.size == 1
  expect_promises_kept(planes, settings)
}

test "a survey that's large enough to be sampled keeps its promises, in either order" (
  seed: u64,
  reach: Reach,
  extra: u8,
) {
  set_time_limit(120s)
  var rng = random.new(seed)
  settings = Settings { reach, least_size: 2 + extra % 29 }
  sets = List.filled_by(1 + rng.below(4), _ => plane_of(any_pole(edit rng)))
  planes = field_survey(sets, 1000 + rng.below(2500), 20.0 + 180.0 * rng.float(), edit rng)
  expect_promises_kept(planes, settings)
  expect_order_ignored(planes, settings)
}

// A file of 100 kB has about this many.
test "a survey of 14,000 readings has its three sets, and keeps its promises" {
  set_time_limit(120s)
  var rng = random.new(1)
  planes = field_survey(three_sets, 14_000, 60.0, edit rng)
  expect_promises_kept(planes, Settings {})
  largest = group_planes(planes, Settings {}).families[..3]
  expect three_sets.all(set => has_family_at(largest, set, within: 1.0))
}
