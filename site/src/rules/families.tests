import random
import vectors
import ../helpers { dip_directions }
import ./angles { Azimuth, Degrees, Dip, as_float, azimuth_near, opposite, to_tenth }

fn entries_of(planes: [Plane]) -> List<Entry> {
  dip_directions(planes.map(plane => plane.label()).join("\n")).entries()
}

fn grouped(
  lines: Str,
  cone: clustering.Cone = 20,
  least_size: clustering.FamilySize = 3,
) -> Grouping {
  group(dip_directions(lines.replace(" ", "\n")).entries(), Settings { cone, least_size })
}

fn sizes_and_averages(grouping: Grouping) -> List<Text> {
  grouping.families.map(family => "{family.members.size} at {family.summary.average.label()}")
}

test "two crowds, a stray, a held reading and a mistake" {
  grouping = grouped("270/20 100/50 100/60 010/80 100/70 270/30 100/60W 270/40 100/60 100/99")
  expect grouping.families.map(family => family.members) == [[1, 2, 4, 8], [0, 5, 7]]
  expect grouping.families.map(family => family.summary.average) == [Plane(100, 60), Plane(270, 30)]
  expect grouping.unassigned == [3]

  // The angles from the average are 10, 0, 10 and 0, and K is 3 / (4 - 2 - 2 cos 10°).
  expect grouping.families[0].summary.scatter.is_near(7.0711, 0.0001)
  expect (grouping.families[0].summary.fisher_k else 0.0).is_near(98.73, 0.01)
}

test "an average across north points north" {
  expect grouped("355/60 000/60 005/60").families[0].summary.average.direction == 0
}

test "nearly flat planes are close, whichever way they dip" {
  expect grouped("000/04 090/04 180/04 270/04").families.map(family => family.summary.average)
    == [Plane(0, 0)]
}

test "identical readings have no scatter and no K" {
  summary = grouped("100/60 100/60 100/60").families[0].summary
  expect summary.scatter < 1e-9 and summary.fisher_k is none
}

test "no readings, or too few, make no family" {
  expect grouped("") == Grouping { families: [], unassigned: [] }
  expect grouped("100/60 100/61") == Grouping { families: [], unassigned: [0, 1] }
}

test "just enough readings, all within reach of their average, are a family" {
  expect sizes_and_averages(grouped("100/40 100/41 100/42 100/45 100/66", least_size: 5))
    == ["5 at 100/46.7"]
}

test "a narrower cone splits neighbors" {
  lines = "100/49 100/50 100/51 100/64 100/65 100/66"
  expect grouped(lines).families.size == 1 and grouped(lines, cone: 8).families.size == 2
}

test "crowds that are farther apart than the reach are two families, and nearer ones are one" {
  far = "100/48 100/49 100/50 100/51 100/52 100/74 100/75 100/76 100/77 100/78"
  near = "100/48 100/49 100/50 100/51 100/52 100/62 100/63 100/64 100/65 100/66"
  expect sizes_and_averages(grouped(far, least_size: 5)) == ["5 at 100/50", "5 at 100/76"]
  expect sizes_and_averages(grouped(near, least_size: 5)) == ["10 at 100/57"]
  expect sizes_and_averages(grouped(near, cone: 8, least_size: 5)) == ["5 at 100/50", "5 at 100/64"]
}

// In floating point, the first two averages come out a hair closer than 6°.
test "averages that are exactly the reach apart stay separate families" {
  lines = "150/29 150/29 150/35 150/35 150/41 150/41 150/47 150/50"
  expect sizes_and_averages(grouped(lines, cone: 6, least_size: 2))
    == ["2 at 150/29", "2 at 150/35", "2 at 150/41", "2 at 150/48.5"]
}

test "two sets that are exactly the reach apart are two families, whichever way they dip" {
  direction = each(0..360)
  lines = "{direction}/30 {direction}/50 ".repeat(5)
  expect grouped(lines, least_size: 5).families.map(family => family.members.size) == [5, 5]
}

test "steep planes that lean opposite ways share an upright family, in every direction" {
  direction = Azimuth(Degrees.units(100 * each(0..360)))
  back = opposite(direction)
  planes = [Plane(direction, 88), Plane(back, 88), Plane(direction, 84), Plane(back, 84)]
  grouping = group(entries_of(planes), Settings { least_size: 3 })
  expect grouping.families.map(family => family.members) == [[0, 1, 2, 3]]
  expect grouping.families[0].summary.average == Plane(direction, 90)
  expect grouping.families[0].summary.scatter.is_near(20.0.sqrt(), 1e-6)
}

test "gentler planes that lean opposite ways don't" {
  expect grouped("090/60 090/61 090/62 270/60 270/61 270/62").families.size == 2
}

// A few loose crowds, which may overlap.
fn survey_from(seed: u64) -> List<Plane> {
  var rng = random.new(seed)
  var planes = List<Plane>()
  for _ in 0..1 + rng.below(5) {
    center =
      pole_of(Plane(Azimuth(Degrees.units(rng.below(36_000))), Dip(Degrees.units(rng.below(9001)))))
    for _ in 0..rng.below(25) {
      shake = vectors.vec3(rng.float() - 0.5, rng.float() - 0.5, rng.float() - 0.5)
      planes.push(plane_of(center + shake * 0.6))
    }
  }

  planes
}

// A pole that's drawn about `center` from Fisher's distribution.
fn drawn_about(center: Vector, fisher_k: F64, edit rng: random.Rng) -> Vector {
  along = 1.0 + (1.0 - rng.float() * (1.0 - (-2.0 * fisher_k).exp())).ln() / fisher_k
  sideways = center.cross(any_pole(edit rng)).normalize() else return center
  center * along + sideways * (1.0 - along * along).sqrt()
}

fn any_pole(edit rng: random.Rng) -> Vector {
  vectors.vec3(rng.normal(), rng.normal(), rng.normal())
}

fn to_whole_degrees(plane: Plane) -> Plane {
  Plane(azimuth_near(as_float(plane.direction).round()), Dip(to_tenth(as_float(plane.dip).round())))
}

// A survey as a crew would make it, with crowds about the `sets`, and 15% of strays.
fn field_survey(sets: [Plane], count: Size, fisher_k: F64, edit rng: random.Rng) -> List<Plane> {
  List.filled_by(count, _ => {
    set = pole_of(sets[rng.below(sets.size)])
    pole = if rng.chance(0.15) { any_pole(edit rng) } else { drawn_about(set, fisher_k, edit rng) }
    to_whole_degrees(plane_of(pole))
  })
}

const three_sets: List<Plane> = [Plane(160, 60), Plane(75, 88), Plane(320, 30)]

test "the three sets of a survey with strays are its three largest families" {
  var rng = random.new(each(0..20))
  planes = field_survey(three_sets, each(800, 1500), 60.0, edit rng)
  largest = group(entries_of(planes), Settings {}).families[..3]
  for set in three_sets {
    expect largest.any(family => angle_between(pole_of(family.summary.average), pole_of(set)) < 4.0)
  }
}

test "with a share of 5%, strays don't pass for families" {
  var rng = random.new(each(0..10))
  entries = entries_of(field_survey(three_sets, each(400, 800), 60.0, edit rng))
  expect group(entries, Settings {}).families.size > 3
  families = group(entries, Settings { least_percent: 5 }).families
  expect families.size == 3
  for set in three_sets {
    expect families.any(
      family => angle_between(pole_of(family.summary.average), pole_of(set)) < 4.0
    )
  }
}

test "a share groups exactly as the smallest family that it comes to" (
  seed: u64,
  cone: clustering.Cone,
  least_percent: clustering.LeastPercent,
) {
  var rng = random.new(seed)
  sets = List.filled_by(1 + rng.below(6), _ => plane_of(any_pole(edit rng)))
  planes = field_survey(sets, rng.below(200), 20.0 + 180.0 * rng.float(), edit rng)
  lines = planes.map(plane => plane.label())
    + List.filled(rng.below(40), Text("wet"))
    + List.filled(rng.below(40), Text("135/60NW"))
  entries = dip_directions(lines.join("\n")).entries()

  settings = Settings { cone, least_size: 2 + rng.below(10), least_percent }
  var needed = Int(settings.least_size)
  while 100 * needed < least_percent * planes.size { needed += 1 }
  expect group(entries, settings) == group(entries, Settings { cone, least_size: needed })
}

fn expect_promises_kept(planes: [Plane], settings: Settings) {
  grouping = group(entries_of(planes), settings)

  // The table's averages are rounded to a tenth of a degree, so work out the exact ones.
  averages = grouping.families.map(family => {
    shown = pole_of(family.summary.average)
    exact = resultant(family.members.map(member => pole_of(planes[member])), shown)
    expect angle_between(exact, shown) <= 0.08
    expect angle_between(exact, family.summary.center) <= 1e-6
    exact
  })

  slack = 1e-6
  reach = F64(settings.cone)
  for at, family in grouping.families {
    expect family.members.size >= settings.least_size
    expect at == 0 or family.members.size <= grouping.families[at - 1].members.size
    expect averages[..at].all(other => angle_between(other, averages[at]) >= reach - slack)
    var squares = 0.0
    for member in family.members {
      pole = pole_of(planes[member])
      own = angle_between(pole, averages[at])
      squares += own * own
      expect own <= reach + slack
      expect averages.all(other => angle_between(pole, other) >= own - slack)
    }

    expect family.summary.scatter.is_near((squares / F64(family.members.size)).sqrt(), slack)
  }

  for stray in grouping.unassigned {
    expect averages.all(other => angle_between(pole_of(planes[stray]), other) >= reach - slack)
  }
}

fn expect_order_ignored(planes: [Plane], settings: Settings) {
  forward = group(entries_of(planes), settings).families
  backward = group(entries_of(planes.reversed()), settings).families
  expect forward.map(family => (family.summary.average, family.members)) == backward.map(
    family => (
      family.summary.average,
      family.members.map(at => Size(planes.size - 1 - at)).reversed(),
    )
  )
}

test "families keep their promises" (seed: u64, cone: clustering.Cone, extra: u8) {
  expect_promises_kept(survey_from(seed), Settings { cone, least_size: 2 + extra % 29 })
}

test "the order of the readings doesn't matter" (seed: u64, cone: clustering.Cone, extra: u8) {
  expect_order_ignored(survey_from(seed), Settings { cone, least_size: 2 + extra % 29 })
}

test "families keep their promises among strays, in either order" (
  seed: u64,
  cone: clustering.Cone,
  extra: u8,
) {
  var rng = random.new(seed)
  settings = Settings { cone, least_size: 2 + extra % 9 }
  sets = List.filled_by(1 + rng.below(4), _ => plane_of(any_pole(edit rng)))
  planes = field_survey(sets, 400, 20.0 + 180.0 * rng.float(), edit rng)
  expect_promises_kept(planes, settings)
  expect_order_ignored(planes, settings)
}

test "a crowd that fits the reach is one family" (seed: u64, cone: clustering.Cone, extra: u8) {
  var rng = random.new(seed)
  set = plane_of(any_pole(edit rng))

  // The crowd's scatter is about half the reach, as it is for a K of 60 and a reach of 20°.
  reach = F64(cone)
  planes = field_survey([set], 600, 60.0 * (20.0 / reach).powi(2), edit rng)
  largest = group(entries_of(planes), Settings { cone, least_size: 2 + extra % 9 }).families[0]
  expect angle_between(pole_of(largest.summary.average), pole_of(set)) < reach / 5.0
  for at, plane in planes {
    if angle_between(pole_of(plane), pole_of(set)) < reach / 3.0 { expect largest.members.has(at) }
  }
}

test "a small, tight crowd beside a large one is a family of its own" {
  large = "100/28 100/32 100/36 100/38 100/40 100/40 100/42 100/44 100/48 100/52 ".repeat(4)
  small = "100/69 100/70 100/70 100/70 100/70 100/71"
  expect sizes_and_averages(grouped(large + small, least_size: 5))
    == ["40 at 100/40", "6 at 100/70"]
}

// The line that's this many degrees from `center`, in any direction.
fn away_from(center: Vector, degrees: F64, edit rng: random.Rng) -> Vector {
  sideways = center.cross(any_pole(edit rng)).normalize() else panic("drawn lines aren't parallel")
  center * degrees.to_radians().cos() + sideways * degrees.to_radians().sin()
}

fn crowd_within(center: Vector, degrees: F64, count: Size, edit rng: random.Rng) -> List<Plane> {
  List.filled_by(count, _ => plane_of(away_from(center, degrees * rng.float(), edit rng)))
}

test "crowds with a gap between them are separate families, however unequal" (
  seed: u64,
  cone: clustering.Cone,
) {
  var rng = random.new(seed)
  reach = F64(cone)
  middle = pole_of(plane_of(any_pole(edit rng)))
  beside = away_from(middle, (1.5 + 0.7 * rng.float()) * reach, edit rng)
  large = crowd_within(middle, 0.65 * reach, 80 + rng.below(400), edit rng)
  small = crowd_within(beside, 0.2 * reach, 5 + rng.below(6), edit rng)
  grouping = group(entries_of(large + small), Settings { cone })
  expect grouping.families.map(family => family.members.size) == [large.size, small.size]
  expect grouping.families[1].members.all(member => member >= large.size)
}

test "readings that all lie within reach of their average, and are enough, are a family" (
  seed: u64,
  cone: clustering.Cone,
  extra: u8,
) {
  var rng = random.new(seed)
  reach = F64(cone)
  middle = pole_of(plane_of(any_pole(edit rng)))
  settings = Settings { cone, least_size: 2 + extra % 12 }
  planes = crowd_within(middle, reach, settings.least_size, edit rng)
  own_average = resultant(planes.map(pole_of), middle)
  fits = planes.all(plane => angle_between(pole_of(plane), own_average) < reach - 1e-6)
  if fits {
    expect group(entries_of(planes), settings).unassigned.is_empty()
  }
}

test "the fringe of a loose crowd doesn't become a second family" {
  var rng = random.new(each(0..20))
  middle = pole_of(Plane(160, 60))
  planes = List.filled_by(each(100, 300), _ => plane_of(drawn_about(middle, 20.0, edit rng)))
  expect group(entries_of(planes), Settings {}).families.size == 1
}

// Its halves, of 6 and 5, settle 19.8° apart, and a center between them ends up with too few.
test "a loose crowd isn't lost when its halves are joined" {
  lines = """
    005/84 006/82 008/77 011/61 011/62 012/85 017/77 048/59 079/43 118/72 130/85
    178/74 182/74 190/82 191/82 200/85 205/74 282/45 287/35 297/27 303/29 307/50
    312/47 316/44 324/64 330/46 338/69 340/83 345/61 347/85 350/58 350/63 351/42
    """
  expect sizes_and_averages(grouped(lines, least_size: 5))
    == ["8 at 011.1/87", "8 at 351.1/67.3", "8 at 305.2/39.4"]
}

// 160/19 ends up exactly halfway between two averages, so it goes to whichever comes first.
test "a reading on the border between two families counts toward the one that lists it" {
  dips: List<Dip> = [8, 10, 13, 14, 16, 19, 22, 23, 24, 26, 27, 30, 35, 35]
  expect_promises_kept(dips.map(dip => Plane(160, dip)), Settings { cone: 6, least_size: 2 })
}

// With no crowds to hold them, these averages drift for more than 200 rounds.
test "a survey that's slow to settle still gets its families' own averages" {
  set_time_limit(120s)
  var rng = random.new(1215)
  planes = List.filled_by(6000, _ => to_whole_degrees(plane_of(any_pole(edit rng))))
  settings = Settings { cone: 35 }
  expect_promises_kept(planes, settings)

  // Giving up on an average would keep the promises too, but would lose its family.
  expect group(entries_of(planes), settings).families.size == 8
}

// If it were left to rounding, the dips of 2° and 14° could go in and out by turns, for ever.
test "readings that are exactly the reach from their average don't cost it its family" {
  direction = Azimuth(Degrees.units(100 * each(0..360)))
  dips: List<Dip> = [2, 4, 6, 8, 8, 10, 12, 14, 16]
  planes = dips.map(dip => Plane(direction, dip))
  settings = Settings { cone: 6, least_size: 6 }
  expect group(entries_of(planes), settings).families.size == 1
  expect_promises_kept(planes, settings)
}

// The search starts from a sample of a large survey, which may have none of these five.
test "a small crowd that stands alone is a family, however large the survey" {
  set_time_limit(120s)
  var rng = random.new(each(0..6))
  crowd = [Plane(158, 10), Plane(159, 11), Plane(160, 9), Plane(161, 10), Plane(162, 10)]
  others = field_survey(three_sets, each(2500, 6000), 60.0, edit rng)
    .filter(plane => angle_between(pole_of(plane), pole_of(Plane(160, 10))) > 25.0)
  grouping = group(entries_of(crowd + others), Settings {})
  expect grouping.families.any(family => family.members == [0, 1, 2, 3, 4])
}

test "a survey that's large enough to be sampled keeps its promises, in either order" (
  seed: u64,
  cone: clustering.Cone,
  extra: u8,
) {
  set_time_limit(120s)
  var rng = random.new(seed)
  settings = Settings { cone, least_size: 2 + extra % 29 }
  sets = List.filled_by(1 + rng.below(4), _ => plane_of(any_pole(edit rng)))
  planes = field_survey(sets, 1000 + rng.below(2500), 20.0 + 180.0 * rng.float(), edit rng)
  expect_promises_kept(planes, settings)
  expect_order_ignored(planes, settings)
}

// A file of 100 kB has about this many.
test "a survey of 14,000 readings has its three sets, and keeps its promises" {
  set_time_limit(120s)
  var rng = random.new(1)
  planes = field_survey(three_sets, 14_000, 60.0, edit rng)
  expect_promises_kept(planes, Settings {})
  largest = group(entries_of(planes), Settings {}).families[..3]
  for set in three_sets {
    expect largest.any(family => angle_between(pole_of(family.summary.average), pole_of(set)) < 1.0)
  }
}

fn numbers(from: Size, to: Size) -> List<Size> { List.filled_by(to - from, at => from + at) }

// A made-up set as a crew would measure it, with no strays.
fn fisher_set(set: Plane, count: Size, fisher_k: F64, edit rng: random.Rng) -> List<Plane> {
  List.filled_by(
    count,
    _ => to_whole_degrees(plane_of(drawn_about(pole_of(set), fisher_k, edit rng))),
  )
}

fn has_family_at(grouping: Grouping, set: Plane) -> Bool {
  grouping.families.any(family => angle_between(family.summary.center, pole_of(set)) < 5.0)
}

// The members of each family, in the order of the readings.
fn memberships(grouping: Grouping) -> List<List<Size>> {
  grouping.families.map(family => family.members).sorted()
}

test "well-measured crowds with a gap between them are two families, at any reach" (
  seed: u64,
  cone: clustering.Cone,
) {
  var rng = random.new(seed)
  reach = F64(cone)
  middle = pole_of(plane_of(any_pole(edit rng)))
  beside = away_from(middle, (1.25 + 0.75 * rng.float()) * reach, edit rng)
  first = crowd_within(middle, 0.5 * reach, 40 + rng.below(80), edit rng)
  second = crowd_within(beside, 0.5 * reach, 40 + rng.below(80), edit rng)
  expect memberships(group(entries_of(first + second), Settings { cone }))
    == [numbers(0, first.size), numbers(first.size, first.size + second.size)]
}

test "sets that are 30° apart, and whose fringes meet, each have a family" {
  sets: List<(Plane, Size)> = each(
    [(Plane(135, 50), 200), (Plane(135, 80), 100)],
    [(Plane(135, 75), 200), (Plane(315, 75), 100)],
    [(Plane(135, 20), 100), (Plane(135, 50), 150), (Plane(135, 80), 100)],
    [(Plane(135, 50), 100), (Plane(135, 80), 100), (Plane(164, 68), 100)],
  )
  found = numbers(0, 100).count(seed => {
    var rng = random.new(seed)
    planes = sets.flat_map(((set, count)) => fisher_set(set, count, 60.0, edit rng))
    grouping = group(entries_of(planes), Settings {})
    sets.all(((set, _)) => has_family_at(grouping, set))
  })

  expect found >= 80
}

test "one loose set is seldom cut in two" {
  count = each(20, 50, 200)
  cut = numbers(0, 100).count(seed => {
    var rng = random.new(seed)
    grouping = group(entries_of(fisher_set(Plane(135, 50), count, 30.0, edit rng)), Settings {})
    grouping.families.count(family => 5 * family.members.size > count) >= 2
  })

  expect cut <= 5
}

fn fits_the_reach(planes: [Plane], reach: F64) -> Bool {
  poles = planes.map(pole_of)
  own_average = resultant(poles, poles[0])
  poles.all(pole => angle_between(pole, own_average) < reach - 1e-6)
}

// A crowd that's as loose as it can be while it's all within reach of its average.
fn fitting_crowd(count: Size, reach: F64, edit rng: random.Rng) -> List<Plane> {
  middle = pole_of(plane_of(any_pole(edit rng)))
  var planes = [plane_of(middle)] + crowd_within(middle, 0.4 * reach, 1, edit rng)
  while planes.size < count {
    planes.push(plane_of(away_from(middle, 1.1 * reach * rng.float().sqrt(), edit rng)))
    if not fits_the_reach(planes, reach) { _ = planes.pop() }
  }

  planes
}

test "a crowd that fits the reach and stands alone is never one family that lacks some of it" (
  seed: u64,
  cone: clustering.Cone,
) {
  var rng = random.new(seed)
  reach = F64(cone)
  crowd = fitting_crowd(2 + rng.below(40), reach, edit rng)
  others = survey_from(rng.next()).filter(other => {
    crowd.all(own => angle_between(pole_of(own), pole_of(other)) > 2.0 * reach)
  })

  grouping =
    group(entries_of(crowd + others), Settings { cone, least_size: 2 + rng.below(crowd.size - 1) })
  own = memberships(grouping).filter(members => members[0] < crowd.size)
  expect own.size > 1 or own == [numbers(0, crowd.size)]
}

test "no made-up set of 12 that fits the reach is one family of fewer" {
  var rng = random.new(1), tried = 0
  while tried < 200 {
    planes = fisher_set(Plane(135, 50), 12, 30.0, edit rng)
    if not fits_the_reach(planes, 20.0) { continue }
    tried += 1
    families = memberships(group(entries_of(planes), Settings {}))
    expect families.size > 1 or families == [numbers(0, 12)]
  }
}

// Two to five sets that may run into each other, and some strays.
fn crowded_survey(edit rng: random.Rng) -> List<Plane> {
  middle = pole_of(plane_of(any_pole(edit rng)))
  sets = crowd_within(middle, 45.0, 2 + rng.below(4), edit rng)
  field_survey(sets, 20 + rng.below(180), 20.0 + 100.0 * rng.float(), edit rng)
}

test "raising the smallest family changes nothing until a family has too few" (
  seed: u64,
  cone: clustering.Cone,
) {
  var rng = random.new(seed)
  entries = entries_of(crowded_survey(edit rng))
  before = group(entries, Settings { cone, least_size: 2 + rng.below(20) })
  if before.families.last() is some(smallest) {
    expect group(entries, Settings { cone, least_size: smallest.members.size }) == before
  }
}

// Whether each family that has enough readings has one of its own afterward, with most of them.
fn large_families_stay(before: Grouping, after: Grouping, least_size: Size) -> Bool {
  large = before.families.filter(family => family.members.size >= least_size)
  heirs = large.filter_map(family => after.families.find_where(heir => {
    2 * heir.members.count(member => family.members.has(member)) > family.members.size
  }))

  Set.of(heirs).size == large.size
}

// README.md gives a rare exception, so these surveys are the same on each run.
test "raising the smallest family takes away only the families that have too few" {
  var rng = random.new(each(0..100))
  cone = each(10, 20, 30)
  entries = entries_of(crowded_survey(edit rng))
  sizes: List<clustering.FamilySize> = [2, 5, 8, 12, 20, 30]
  groupings = sizes.map(least_size => group(entries, Settings { cone, least_size }))
  for at, least_size in sizes {
    expect groupings[..at].all(before => large_families_stay(before, groupings[at], least_size))
  }
}

// Raising a slider can't mend a set that's been cut, so no peak of a few strays may cut one.
test "strays seldom cut a loose set in two" {
  (fisher_k, cone) = each((20.0, 20), (60.0, 10))
  whole = numbers(0, 40).count(seed => {
    var rng = random.new(seed)
    entries = entries_of(field_survey(three_sets, 800, fisher_k, edit rng))
    grouping = group(entries, Settings { cone, least_percent: 5 })
    grouping.families.size == 3 and three_sets.all(set => has_family_at(grouping, set))
  })

  expect whole >= 34
}

test "two crowds that are each too small can make one family between them" {
  lines = "300/30 ".repeat(84) + "135/60 175/60 ".repeat(8)
  expect grouped(lines, least_size: 8).families.size == 3
  expect sizes_and_averages(grouped(lines, least_size: 9)) == ["84 at 300/30", "16 at 155/58.4"]
}
