import random
import ./angles { Compass, Degrees, gap, turned }
import ./families { Summary }

const foliation = Family {
  number: 1,
  members: [],
  summary: Summary {
    center: pole_of(Plane(135, 60)),
    average: Plane(135, 60),
    scatter: 5.0,
    fisher_k: none,
  },
}

fn suggested(text: Str, families: [Family] = []) -> (Convention, Evidence, Int)? {
  found = try suggest(Notebook { id: 1, name: "", text }, families, 20)
  (found.convention, found.evidence, found.count)
}

fn planes_of(found: Suggestion) -> List<Plane> { found.accepted.filter_map(entry => entry.plane()) }

test "bare numbers alone suggest nothing" {
  expect suggested(each("", "135/60", "135/60\n140/55\n130/62", "045/90\n050/90", "hello")) is none
}

test "letters across the strike suggest that the sides are written" {
  expect suggested("N45E 60SE\n050/55SE\n040/62") == (:lettered, :has_sides, 2)
}

test "dip directions with loose letters aren't passed off as strikes" {
  text = "135/60S\n140/55S\n130/62E\n138/58S\n142/61S\n135/57SE\n270/30W\n265/35W"
  expect suggested(text) == (:direction_dip, :reads_most, 8)
}

test "letters that fit a dip direction too are no sign of a strike, until a quarter don't" {
  expect suggested("N45E 40SE\n" + "045/40E\n".repeat(4)) is none
  expect suggested("N45E 40SE\n" + "045/40E\n".repeat(3)) == (:lettered, :has_sides, 4)
}

test "an order that's the only one possible is suggested" {
  expect suggested("60/135\n55/140\n30/080") == (:dip_direction, :reads_most, 3)
  expect suggested("135/60SE\n140/55SE") == (:direction_dip, :reads_most, 2)
}

test "the other notebooks' families tell bare numbers apart" {
  expect suggested("133/60\n140/55", [foliation]) == (:direction_dip, :matches_families, 2)
  expect suggested("043/60\n050/55", [foliation]) == (:right_hand, :matches_families, 2)
  expect suggested("223/60\n230/55", [foliation]) == (:left_hand, :matches_families, 2)
}

test "one match, a tie or a minority is no evidence" {
  text = each("043/60", "043/60\n050/55\n223/60\n230/55", "043/60\n050/55\n300/10\n300/11\n300/12")
  expect suggested(text, [foliation]) is none
}

test "sides on just half of the readings aren't enough" {
  expect suggested("N45E 60SE\n040/62") is none
}

test "the best convention has to lead by a quarter of the readings" {
  fit_either_order = "30/40\n"
  expect suggested("60/135\n55/140\n" + fit_either_order.repeat(6))
    == (:dip_direction, :reads_most, 8)
  expect suggested("60/135\n55/140\n" + fit_either_order.repeat(7)) is none
}

test "a suggestion goes by the notebook's own unit and north" {
  notebook = Notebook { id: 1, name: "", text: "100/70\n110/60", unit: :gon, declination: 40 }
  found = suggest(notebook, [foliation], 20) else panic("both readings fit the family")
  expect found.convention == :direction_dip and planes_of(found) == [Plane(130, 63), Plane(139, 54)]
}

test "confirming a suggestion gives the planes that a crew wrote down with letters" (
  seed: u64,
  convention: Convention,
) {
  var rng = random.new(seed)
  (middle, least_dip) = (rng.below(360), 1 + rng.below(69))
  planes = List.filled_by(1 + rng.below(12), _ => {
    direction = Degrees.units(100 * ((middle + rng.below(30)) % 360))
    Plane(direction, Degrees.units(100 * (least_dip + rng.below(21))))
  })

  lines = planes.map(plane => {
    sides = Compass.all.filter(side => gap(side.azimuth, plane.direction) <= 45)
    numbers = match convention {
      :direction_dip => "{plane.direction}/{plane.dip}"
      :dip_direction => "{plane.dip}/{plane.direction}"
      :right_hand => "{plane.strike()}/{plane.dip}"
      :left_hand => "{turned(plane.direction, 90)}/{plane.dip}"
      :lettered => "{turned(plane.direction, if rng.chance(0.5) { 90 } else { -90 })}/{plane.dip}"
    }

    "{numbers} {sides[rng.below(sides.size)].letters}"
  })

  notebook = Notebook { id: 1, name: "", text: lines.join("\n") }
  if suggest(notebook, [], 20) is some(found) { expect planes_of(found) == planes }
}
