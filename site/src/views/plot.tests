import test_tabs { BrowserTab, css, open_tab, wait }
import ../helpers {
  dip_directions, face, open_drive, open_survey, open_with, repeated, results, two_faces,
  two_families,
}
import ../rules/notebook { Notebook }
import ../rules/survey { Survey }

with test_tabs

const heading = "Tunnel heading, °"

// Takes hold of the tunnel's arrow, and pulls it to the plot's south-west.
fn pull_tunnel(tab: BrowserTab) {
  tab.hover(css(".handle"))
  tab.pointer_down()
  tab.point_at(css(".net"), -150.0, 150.0)
}

test "dragging the tunnel turns it, as one step to undo" {
  tab = open_with(two_families, least_size: 3)
  pull_tunnel(tab)
  expect tab.value(heading) == "225.00" and tab.is_disabled("Undo")
  tab.pointer_up()
  tab.point_at(css(".net"), 10.0, 10.0)
  expect tab.attribute(css(".tunnel"), "transform") == "rotate(225)"
  tab.click("Undo")
  expect tab.value(heading) == "100.00" and tab.is_disabled("Undo")
}

test "Escape gives up a drag" {
  tab = open_with(two_families, least_size: 3)
  pull_tunnel(tab)
  tab.press("escape")
  tab.point_at(css(".net"), 10.0, 10.0)
  tab.pointer_up()
  expect tab.value(heading) == "100.00" and tab.is_disabled("Undo")
}

test "so does a touch that's interrupted" {
  tab = open_with(two_families, least_size: 3)
  tab.finger_down(css(".handle"), 18.0, 18.0)
  tab.finger_move(css(".net"), -150.0, 150.0)
  expect tab.value(heading) == "225.00"
  tab.cancel_touch()
  expect tab.value(heading) == "100.00"
}

test "a heading is typed, and one past a full circle isn't used" {
  tab = open_with(two_families, least_size: 3)
  tab.type(heading, "12.5")
  tab.press("enter")
  tab.type(heading, "400")
  tab.press("enter")
  expect tab.attribute(css(".tunnel"), "transform") == "rotate(12.5)"
}

test "the sliders regroup the readings" {
  tab = open_with(two_families, least_size: 3)
  tab.type("Smallest family", "4")
  expect tab.texts(css(".results .tag")) == ["F1", "F1", "F1", "F1", "–", "–", "–", "–"]
  tab.type("Smallest family", "2")
  tab.type("Family's reach", "5")
  expect tab.texts(css(".results .tag")) == ["–", "F2", "–", "F2", "F1", "F1", "F1", "–"]
}

test "a dot names its reading, and leads to its line" {
  tab = open_with(two_families, least_size: 3)
  expect tab.attribute(css(".unassigned .pole"), "data-tip") == "270/20 · Crew, line 8"
  tab.click(css(".unassigned .pole"))
  wait(100ms)
  expect tab.attribute(css(".revealed"), "value") == "8"
}

test "a large survey can ask for large families" {
  tab = open_with("100/60\n".repeat(360) + "280/30\n".repeat(39) + "010/90")
  expect tab.count(css("article")) == 2
  tab.type("Smallest family", "40")
  expect tab.texts(css(".labels > *")) == ["400 readings", "360 in F1", "40 unassigned"]
}

const share = "Smallest share"

// The count bar's labels, without the total.
fn counts(tab: BrowserTab) -> List<Text> { tab.texts(css(".labels button")) }

fn takes(tab: BrowserTab, count: Int) -> Bool {
  tab.texts(css(".sliders p")) == ["A family takes at least {count} readings"]
}

test "a share raises what a family takes, and moves no other slider and no plane" {
  tab = open_with(repeated([(93, "135/60"), (7, "300/30")]))
  planes = results(tab)
  expect tab.value(share) == "0" and takes(tab, 5) and counts(tab) == ["93 in F1", "7 in F2"]
  tab.type(share, "7")
  expect takes(tab, 7) and counts(tab) == ["93 in F1", "7 in F2"]
  tab.type(share, "8")
  expect takes(tab, 8) and counts(tab) == ["93 in F1", "7 unassigned"]
  expect tab.texts(css(".sliders strong")) == ["20°", "5 readings", "8%"]
  expect tab.value("Smallest family") == "5" and results(tab) == planes
}

test "a share is of every notebook's readings, and follows as one is added" {
  text = repeated([(95, "135/60")])
  tab = open_survey(Survey {
    notebooks: [
      dip_directions(text, name: "Day"),
      dip_directions(repeated([(5, "300/30")]), id: 2, name: "Night"),
    ],
    next_id: 3,
  })

  tab.type(share, "5")
  expect takes(tab, 5) and counts(tab) == ["95 in F1", "5 in F2"]
  tab.paste("Readings", "135/60\n")
  expect takes(tab, 6) and counts(tab) == ["96 in F1", "5 unassigned"]
}

test "held, unreadable and waiting lines aren't in a share, until they're settled" {
  text = repeated([(95, "135/60"), (5, "300/30"), (1, "135/60 NW"), (1, "wet")])
  tab = open_survey(Survey {
    notebooks: [
      dip_directions(text),
      Notebook { id: 2, name: "Loose", text: repeated([(20, "135/60")]) },
    ],
    next_id: 3,
  })

  others: List<Text> = ["1 unreadable", "20 waiting for a convention"]
  tab.type(share, "5")
  expect counts(tab) == ["95 in F1", "5 in F2", "1 held for review"] + others
  tab.click("Dips SE, 135/60: Crew, line 101")
  expect takes(tab, 6) and counts(tab) == ["96 in F1", "5 unassigned"] + others
  tab.click("Undo")
  expect takes(tab, 5) and counts(tab) == ["95 in F1", "5 in F2", "1 held for review"] + others
}

test "unassigned readings are in a share" {
  tab = open_with(repeated([(40, "135/60"), (5, "300/30"), (4, "045/80"), (4, "225/45")]))
  tab.type(share, "9")
  expect counts(tab) == ["40 in F1", "5 in F2", "8 unassigned"]
  tab.type(share, "10")
  expect counts(tab) == ["40 in F1", "13 unassigned"]
}

test "a family takes whichever slider asks for more" {
  tab = open_with(repeated([(16, "135/60"), (4, "300/30")]))
  tab.type(share, "10")
  expect takes(tab, 5) and counts(tab) == ["16 in F1", "4 unassigned"]
  tab.type("Smallest family", "2")
  expect takes(tab, 2) and counts(tab) == ["16 in F1", "4 in F2"]
  tab.type(share, "25")
  expect takes(tab, 5) and counts(tab) == ["16 in F1", "4 unassigned"]
}

test "where a share leaves no families, the page says what one takes" {
  tab = open_with(repeated([
    (4, "135/60"), (4, "300/30"), (4, "045/80"), (4, "225/45"), (4, "000/90"),
  ]))
  tab.type("Smallest family", "2")
  tab.type(share, "25")
  expect takes(tab, 5) and counts(tab) == ["20 unassigned"]
  expect tab.is_visible(
    "There are no families yet. One takes 5 readings within 20° of their average."
  )
  tab.type("Readings", "")
  expect takes(tab, 2)
  expect tab.is_visible(
    "There are no families yet. One takes 2 readings within 20° of their average."
  )
}

test "what a family takes is given for the chosen stretch" {
  tab = open_drive(
    face("100", [(15, "135/60"), (5, "300/30")])
      + face("?", [(6, "135/60"), (6, "300/30"), (6, "045/80"), (6, "225/45"), (6, "000/90")]),
    [(100, 200, 148)],
  )

  tab.type(share, "25")
  expect counts(tab) == ["15 in F1", "5 in F2", "30 unassigned"]
  expect tab.is_visible("A family takes at least 5 readings in this stretch")
  tab.type("Chosen stretch", "Elsewhere")
  expect tab.is_visible("A family takes at least 8 readings in this stretch")
  expect tab.is_visible(
    "There are no families yet. One takes 8 readings within 20° of their average."
  )
}

test "a drag of the share is one step to undo, apart from the other sliders', and is saved" {
  tab = open_with(repeated([(93, "135/60"), (7, "300/30")]))
  tab.type("Smallest family", "4")
  for percent in 1..=8 { tab.type(share, "{percent}") }
  tab.click("Undo")
  expect tab.texts(css(".sliders strong")) == ["20°", "4 readings", "0%"]
  expect counts(tab) == ["93 in F1", "7 in F2"]
  tab.click("Redo")
  tab.reload()
  expect tab.value(share) == "8" and counts(tab) == ["93 in F1", "7 unassigned"]
}

test "a new survey and the example have no share" {
  tab = open_with("")
  tab.type(share, "8")
  tab.click(each("New survey", "Load the example"))
  expect tab.value(share) == "0"
}

test "on a phone, each slider can be read and moved" {
  tab = open_tab("/")
  tab.resize(320, 640)
  (name, largest) = each(("Family's reach", "40"), ("Smallest family", "30"), (share, "25"))
  tab.focus(name)
  slider = tab.bounding_box(name)
  expect slider.x > 0.0 and slider.width > 200.0 and slider.x + slider.width < 320.0
  expect tab.bounding_boxes(css(".sliders span, .sliders strong, .sliders p"))
    .all(words => words.x > 0.0 and words.x + words.width < 320.0 and not words.overlaps(slider))

  tab.point_at(name, slider.width - 1.0, slider.height / 2.0)
  tab.pointer_down()
  tab.pointer_up()
  expect tab.value(name) == largest
}

test "the sliders stay in view with the plot in a low window" {
  tab = open_tab("/")
  tab.resize(each(1090, 1130, 1200, 1366), 680)
  tab.scroll_by(css("html"), 0.0, 500.0)
  plot = tab.bounding_box(css(".plot"))
  expect plot.y > 0.0 and plot.y + plot.height < 680.0
}

test "the arrow sits on the rim, at the heading" {
  tab = open_with("")
  (net, arrow) = (tab.bounding_box(css(".net")), tab.bounding_box(css(".handle")))
  east = arrow.x + arrow.width / 2.0 - net.x - net.width / 2.0
  north = net.y + net.height / 2.0 - arrow.y - arrow.height / 2.0
  expect east.atan2(north).to_degrees().is_near(100.0, 0.5)
}

// Chooses each stretch in turn, which leaves the last one chosen.
fn headings(tab: BrowserTab) -> List<Text> {
  ["100–200 m", "200–300 m", "Elsewhere"].map(name => {
    tab.type("Chosen stretch", name)
    tab.attribute(css(".tunnel"), "transform") else ""
  })
}

test "typing or dragging the heading turns just the chosen stretch" {
  tab = open_drive(
    two_faces + face("?", [(1, "100/40")]),
    [(100, 200, 148), (200, 300, 238)],
    heading: 328,
  )
  tab.resize(1366, 1100)
  tab.type("Chosen stretch", "200–300 m")
  pull_tunnel(tab)
  tab.pointer_up()
  expect headings(tab) == ["rotate(148)", "rotate(225)", "rotate(328)"]

  tab.type("Chosen stretch", "100–200 m")
  tab.type(heading, "10")
  tab.press("enter")
  expect headings(tab) == ["rotate(10)", "rotate(225)", "rotate(328)"]
  expect tab.value(heading) == "328.00"

  tab.type(heading, "20")
  tab.press("enter")
  expect headings(tab) == ["rotate(10)", "rotate(225)", "rotate(20)"]
}
