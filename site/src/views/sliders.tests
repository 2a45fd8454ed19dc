import test_tabs { BrowserTab, css }
import ../helpers {
  dip_directions, face, open_drive, open_survey, open_with, repeated, results, two_families,
}
import ../rules/notebook { Notebook }
import ../rules/survey { Survey }

with test_tabs

const share = "Smallest share"

// The count bar's labels, without the total.
fn counts(tab: BrowserTab) -> List<Text> { tab.texts(css(".labels button")) }

fn takes(tab: BrowserTab, count: Int) -> Bool {
  tab.texts(css(".sliders p")) == ["A family takes at least {count} readings"]
}

test "the sliders regroup the readings" {
  tab = open_with(two_families, least_size: 3)
  tab.type("Smallest family", "4")
  expect tab.texts(css(".results .tag")) == ["F1", "F1", "F1", "F1", "–", "–", "–", "–"]
  tab.type("Smallest family", "2")
  tab.type("Family's reach", "5")
  expect tab.texts(css(".results .tag")) == ["–", "F2", "–", "F2", "F1", "F1", "F1", "–"]
}

test "each slider goes from its lowest setting to its highest" {
  tab = open_with("")
  ends = ["Family's reach", "Smallest family", share].map(
    name => "{tab.attribute(name, "min") else ""} to {tab.attribute(name, "max") else ""}"
  )
  expect ends == ["5 to 40", "2 to 30", "0 to 25"]
}

test "a large survey can ask for large families" {
  tab = open_with("100/60\n".repeat(360) + "280/30\n".repeat(39) + "010/90")
  expect tab.count(css("article")) == 2
  tab.type("Smallest family", "40")
  expect tab.texts(css(".labels > *")) == ["400 readings", "360 in F1", "40 unassigned"]
}

test "a share raises what a family takes, and moves no other slider and no plane" {
  tab = open_with(repeated([(93, "135/60"), (7, "300/30")]))
  planes = results(tab)
  expect tab.value(share) == "0" and takes(tab, 5) and counts(tab) == ["93 in F1", "7 in F2"]
  tab.type(share, "7")
  expect takes(tab, 7) and counts(tab) == ["93 in F1", "7 in F2"]
  tab.type(share, "8")
  expect takes(tab, 8) and counts(tab) == ["93 in F1", "7 unassigned"]
  expect tab.texts(css(".sliders strong")) == ["20°", "5 readings", "8%"]
  expect tab.value("Smallest family") == "5" and results(tab) == planes
}

test "a share is of every notebook's readings, and follows as one is added" {
  text = repeated([(95, "135/60")])
  tab = open_survey(Survey {
    notebooks: [
      dip_directions(text, name: "Day"),
      dip_directions(repeated([(5, "300/30")]), id: 2, name: "Night"),
    ],
    next_id: 3,
  })

  tab.type(share, "5")
  expect takes(tab, 5) and counts(tab) == ["95 in F1", "5 in F2"]
  tab.paste("Readings", "135/60\n")
  expect takes(tab, 6) and counts(tab) == ["96 in F1", "5 unassigned"]
}

test "held, unreadable and waiting lines aren't in a share, until they're settled" {
  text = repeated([(95, "135/60"), (5, "300/30"), (1, "135/60 NW"), (1, "wet")])
  tab = open_survey(Survey {
    notebooks: [
      dip_directions(text),
      Notebook { id: 2, name: "Loose", text: repeated([(20, "135/60")]) },
    ],
    next_id: 3,
  })

  others: List<Text> = ["1 unreadable", "20 waiting for a convention"]
  tab.type(share, "5")
  expect counts(tab) == ["95 in F1", "5 in F2", "1 held for review"] + others
  tab.click("Dips SE, 135/60: Crew, line 101")
  expect takes(tab, 6) and counts(tab) == ["96 in F1", "5 unassigned"] + others
  tab.click("Undo")
  expect takes(tab, 5) and counts(tab) == ["95 in F1", "5 in F2", "1 held for review"] + others
}

test "unassigned readings are in a share" {
  tab = open_with(repeated([(40, "135/60"), (5, "300/30"), (4, "045/80"), (4, "225/45")]))
  tab.type(share, "9")
  expect counts(tab) == ["40 in F1", "5 in F2", "8 unassigned"]
  tab.type(share, "10")
  expect counts(tab) == ["40 in F1", "13 unassigned"]
}

test "a family takes whichever slider asks for more" {
  tab = open_with(repeated([(16, "135/60"), (4, "300/30")]))
  tab.type(share, "10")
  expect takes(tab, 5) and counts(tab) == ["16 in F1", "4 unassigned"]
  tab.type("Smallest family", "2")
  expect takes(tab, 2) and counts(tab) == ["16 in F1", "4 in F2"]
  tab.type(share, "25")
  expect takes(tab, 5) and counts(tab) == ["16 in F1", "4 unassigned"]
}

test "where a share leaves no families, the page says what one takes" {
  tab = open_with(repeated([
    (4, "135/60"), (4, "300/30"), (4, "045/80"), (4, "225/45"), (4, "000/90"),
  ]))
  tab.type("Smallest family", "2")
  tab.type(share, "25")
  expect takes(tab, 5) and counts(tab) == ["20 unassigned"]
  expect tab.is_visible(
    "There are no families yet. One takes 5 readings within 20° of their average."
  )
  tab.type("Readings", "")
  expect takes(tab, 2)
  expect tab.is_visible(
    "There are no families yet. One takes 2 readings within 20° of their average."
  )
}

test "what a family takes is given for the chosen stretch" {
  tab = open_drive(
    face("100", [(15, "135/60"), (5, "300/30")])
      + face("?", [(6, "135/60"), (6, "300/30"), (6, "045/80"), (6, "225/45"), (6, "000/90")]),
    [(100, 200, 148)],
  )

  tab.type(share, "25")
  expect counts(tab) == ["15 in F1", "5 in F2", "30 unassigned"]
  expect tab.is_visible("A family takes at least 5 readings in this stretch")
  tab.type("Chosen stretch", "Elsewhere")
  expect tab.is_visible("A family takes at least 8 readings in this stretch")
  expect tab.is_visible(
    "There are no families yet. One takes 8 readings within 20° of their average."
  )
}

test "a drag of the share is one step to undo, apart from the other sliders', and is saved" {
  tab = open_with(repeated([(93, "135/60"), (7, "300/30")]))
  tab.type("Smallest family", "4")
  for percent in 1..=8 { tab.type(share, "{percent}") }
  tab.click("Undo")
  expect tab.texts(css(".sliders strong")) == ["20°", "4 readings", "0%"]
  expect counts(tab) == ["93 in F1", "7 in F2"]
  tab.click("Redo")
  tab.reload()
  expect tab.value(share) == "8" and counts(tab) == ["93 in F1", "7 unassigned"]
}

test "a new survey and the example have no share" {
  tab = open_with("")
  tab.type(share, "8")
  tab.click(each("New survey", "Load the example"))
  expect tab.value(share) == "0"
}
