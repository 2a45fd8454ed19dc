// What many tests use: made-up readings, and ways to open the page and read it back.
import json
import random
import test_tabs { BrowserTab, css, open_tab }
import ./rules/angles { Azimuth, Degrees, Dip, to_tenth }
import ./rules/chainage { Chainage, Meters }
import ./rules/notebook { Notebook }
import ./rules/plane { Plane }
import ./rules/settings { FamilySize, Settings }
import ./rules/sphere { Vector, pole_of }
import ./rules/stretches { Stretch }
import ./rules/survey { Survey }

// A notebook of dip directions.
pub fn dip_directions(text: Str, id: Int = 1, name: Str = "Crew") -> Notebook {
  Notebook { id, name, text, convention: :direction_dip }
}

// The poles of planes that all dip one way, with this many at each of the dips.
pub fn poles_at(dips: [F64], copies: Size = 1) -> List<Vector> {
  dips.flat_map(dip => List.filled(copies, pole_of(Plane(135, Dip(to_tenth(dip))))))
}

// One family about 100/60, an upright one that leans both ways, and a stray. They have four and
// three readings, so they need a smallest family of 3.
pub const two_families = "100/50\n100/60 # wet\n100/70\n100/60\n010/88\n190/88\n010/90\n270/20"

// Each reading, as many times as it says.
pub fn repeated(readings: [(Size, Str)]) -> Text {
  readings.map(((count, line)) => "{line}\n".repeat(count)).join("")
}

// Each of the dips with each of the directions.
pub fn grid(directions: [Int], dips: [Int]) -> Text {
  directions.flat_map(direction => dips.map(dip => "{direction}/{dip}\n")).join("")
}

// A mark, and then its readings.
pub fn face(chainage: Str, readings: [(Size, Str)]) -> Text {
  "@ {chainage}\n" + repeated(readings)
}

// One family at two faces.
pub const two_faces = face("100", [(5, "148/60")]) + face("200", [(5, "148/60")])

// Four families along three stretches of 100 m.
pub const three_faces = face("0", [(6, "148/60"), (5, "058/88")])
  + face("100", [(7, "238/88"), (5, "300/30")])
  + face("200", [(6, "020/45"), (5, "160/60")])

pub const three_stretches: List<(Chainage, Chainage, Azimuth)> = [
  (0, 100, 148), (100, 200, 148), (200, 300, 148),
]

// 3,000 readings in 30 stretches of 20 to 300 m. Each stretch has three of seven sets.
pub fn long_drive() -> (Text, List<(Chainage, Chainage, Azimuth)>) {
  sets = [(148, 60), (58, 80), (300, 30), (20, 45), (230, 50), (100, 25), (350, 75)]
  var rng = random.new(1), text = "", stretches = List<(Chainage, Chainage, Azimuth)>(), from = 1000
  for at in 0..30 {
    to = from + [20, 300, 140, 60, 220, 20, 180][at % 7]
    stretches.push(
      (Meters.units(100 * from), Meters.units(100 * to), Degrees.units(100 * (100 + 5 * at)))
    )
    text.add("@ {from}\n")
    for reading in 0..100 {
      (direction, dip) = sets[(at / 3 + reading % 3) % 7]
      text.add("{(direction + 350 + rng.below(21)) % 360}/{dip - 8 + rng.below(17)}\n")
    }

    from = to
  }

  (text, stretches)
}

// Opens the page on one notebook of dip directions, with no stretches. The sliders are as they
// come, unless there's a `least_size`.
pub fn open_with(
  text: Str,
  heading: Azimuth = 100,
  least_size: FamilySize = Settings {}.least_size,
) -> BrowserTab {
  open_survey(Survey {
    notebooks: [dip_directions(text)],
    heading,
    settings: Settings { least_size },
    next_id: 2,
  })
}

// The same with stretches, each of which is its From, its To and its heading.
pub fn open_drive(
  text: Str,
  stretches: [(Chainage, Chainage, Azimuth)],
  heading: Azimuth = 148,
) -> BrowserTab {
  var survey = Survey { notebooks: [dip_directions(text)], heading, next_id: 2 }

  for at, stretch in stretches {
    survey.stretches.put(Stretch { id: at + 1, from: stretch.0, to: stretch.1, heading: stretch.2 })
  }

  open_survey(survey)
}

// Starts a survey as a new user would, with one empty notebook of dip directions.
pub fn open_blank() -> BrowserTab {
  tab = open_tab("/")
  tab.click("Start your own survey")
  tab.click("Dip direction / dip")
  tab
}

pub fn open_survey(survey: Survey) -> BrowserTab {
  tab = open_tab("/")
  tab.store(:unsent, "survey", json.encode(survey))
  tab.reload()
  tab
}

// What's shown beside each line of the open notebook.
pub fn results(tab: BrowserTab) -> List<Text> { tab.texts(css(".results li > :first-child")) }

// The cells of one row of a panel's table, joined by bars. Rows count from 1.
pub fn table_row(tab: BrowserTab, panel: Str, number: Int) -> Text {
  tab.texts(css("#{panel} tbody tr:nth-child({number} of :has(td + td)) > *")).join(" | ")
}
