import random
import ../helpers { dip_directions, face, repeated, two_faces }
import ./chainage { Chainage }
import ./notebook { Notebook }
import ./survey { entries_in }

fn stretches_of(spans: [(Chainage, Chainage)]) -> Stretches {
  var stretches = Stretches()
  for (from, to) in spans {
    stretches.put(Stretch { id: stretches.unused_id(), from, to, heading: 148 })
  }

  stretches
}

// Each section's name, its families, and how many of its readings are unassigned.
fn outline(notebooks: [Notebook], spans: [(Chainage, Chainage)]) -> List<Text> {
  divide(entries_in(notebooks), stretches_of(spans), Settings {}).map(section => {
    families = section.grouping.families.map(
      it => "F{it.number} {it.members.size} at {it.summary.average.label()}, "
    )
    "{section.name}: {families.join("")}{section.grouping.unassigned.size} left"
  })
}

test "a stretch has its From and not its To, and Elsewhere is there only if it has readings" {
  notebook = dip_directions(two_faces)
  expect outline([notebook], [(100, 200), (200, 300)])
    == ["100–200 m: F1 5 at 148/60, 0 left", "200–300 m: F1 5 at 148/60, 0 left"]
  expect outline([notebook], [(100, 200), (200.01, 300)]) == [
    "100–200 m: F1 5 at 148/60, 0 left",
    "200.01–300 m: 0 left",
    "Elsewhere: F1 5 at 148/60, 0 left",
  ]
}

test "a stretch is grouped on its own, with every notebook's readings" {
  notebook = dip_directions(face("100", [(3, "148/60")]) + face("200", [(3, "148/60")]))
  expect outline([notebook], []) == [": F1 6 at 148/60, 0 left"]
  expect outline([notebook], [(100, 200), (200, 300)]) == ["100–200 m: 3 left", "200–300 m: 3 left"]
  expect outline(
    [notebook, dip_directions("@ 199.99\n148/60\n148/60", id: 2)],
    [(100, 200), (200, 300)],
  ) == ["100–200 m: F1 5 at 148/60, 0 left", "200–300 m: 3 left"]
}

test "a survey with no readings still has its sections" {
  expect outline([], []) == [": 0 left"] and outline([], [(0, 50)]) == ["0–50 m: 0 left"]
}

test "names go up the chainage and then to Elsewhere, whatever the order of stretches and marks" {
  notebook = dip_directions(
    repeated([(5, "300/35")])
      + face("200", [(6, "020/45"), (5, "160/60")])
      + face("0", [(6, "148/60"), (5, "058/88")])
      + face("100", [(7, "238/88"), (5, "300/30")])
  )

  var spans: List<(Chainage, Chainage)> = [(0, 100), (100, 200), (200, 300)]
  if each(false, true) { spans.reverse() }
  expect outline([notebook], spans) == [
    "0–100 m: F1 6 at 148/60, F2 5 at 058/88, 0 left",
    "100–200 m: F2 7 at 238/88, F3 5 at 300/30, 0 left",
    "200–300 m: F4 6 at 020/45, F1 5 at 160/60, 0 left",
    "Elsewhere: F3 5 at 300/35, 0 left",
  ]
}

test "a name is passed on from its latest average" {
  notebook = dip_directions(
    face("0", [(5, "100/60")])
      + face("100", [(6, "100/45"), (5, "100/70")])
      + face("200", [(5, "100/85")])
  )
  expect outline([notebook], [(0, 100), (100, 200), (200, 300)]) == [
    "0–100 m: F1 5 at 100/60, 0 left",
    "100–200 m: F2 6 at 100/45, F1 5 at 100/70, 0 left",
    "200–300 m: F1 5 at 100/85, 0 left",
  ]
}

test "a share is of a stretch's own readings, however many the others have" {
  (count, least_size) = each((46, 6), (400, 41))
  notebook = dip_directions(
    face("0", [(45, "135/60"), (5, "300/30")]) + face("100", [(count, "135/60"), (5, "300/30")])
  )

  stretches = stretches_of([(0, 100), (100, 200)])
  sections = divide(notebook.entries(), stretches, Settings { least_percent: 10 })
  expect sections.map(section => section.least_size) == [5, least_size]
  expect sections.map(section => section.grouping.families.size) == [2, 1]
  expect sections.map(section => section.grouping.unassigned.size) == [0, 5]
}

test "each stretch has the families of a survey that was typed with just its readings" (seed: u64) {
  var rng = random.new(seed)
  spans: List<(Chainage, Chainage)> = [(0, 20), (20, 30), (40, 60)]

  // Each reading goes in the whole survey, and in its stretch's own, with its number as a note.
  var whole = List.filled(2, Text("")), own = List.filled(4, Text(""))
  for book in 0..2 {
    var index = 3
    for number in 0..rng.below(120) {
      if rng.chance(0.2) {
        (mark, under) = [
          ("0", 0), ("19.99", 0), ("20", 1), ("30", 3), ("0+040", 2), ("60", 3), ("?", 3),
        ][rng.below(7)]
        whole[book].add("@ {mark}\n")
        index = under
      }

      side = if rng.chance(0.05) { "N" } else { "" }
      line = "{100 * rng.below(3) + rng.below(30)}/{50 + rng.below(42)}{side} # {book}.{number}\n"
      whole[book].add(line)
      own[index].add(line)
    }
  }

  settings = Settings { least_size: 3, least_percent: each(0, 15) }
  entries = entries_in([dip_directions(whole[0]), dip_directions(whole[1], id: 2)])
  sections = divide(entries, stretches_of(spans), settings)
  expect sections.size == if own[3].is_empty() { 3 } else { 4 }
  for index, section in sections {
    just_these = dip_directions(own[index]).entries()
    alone = group(just_these, settings.reach, settings.least_among(count_accepted(just_these)))
    expect section.positions.map(at => entries[at].note) == just_these.map(entry => entry.note)
    expect section.grouping.unassigned.map(at => entries[at].note)
      == alone.unassigned.map(at => just_these[at].note)
    expect section.grouping.families.map(it => (it.members.map(at => entries[at].note), it.summary))
      == alone.families.map(it => (it.members.map(at => just_these[at].note), it.summary))
  }
}
