import test_tabs { BrowserTab, css, open_tab }
import ../helpers { face, open_drive, open_with, table_row, two_faces }

with test_tabs

fn open_two() -> BrowserTab {
  open_drive(two_faces, [(100, 200, 148), (200, 300, 238)], heading: 328)
}

fn listed(tab: BrowserTab) -> List<Text> { tab.texts(css("#stretches option")) }

fn save(tab: BrowserTab, from: Str, to: Str) {
  tab.type("From", from)
  tab.type("To", to)
  tab.click("Save")
}

test "stretches are added in any order, are written as chainages, and last through a reload" {
  tab = open_with(two_faces)
  expect tab.count(css(".chosen-name")) == 0
  tab.click("Add a stretch")
  tab.type("Heading, °", "238")
  save(tab, "0+200", "1+300,5 m")
  expect listed(tab) == ["200–1300.5 m", "Elsewhere"]

  tab.click("Add a stretch")
  expect tab.value("From") == "1300.5"
  tab.type("Heading, °", "150")
  save(tab, "100", "200")
  expect tab.texts(css(".plot .chosen-name")) == ["100–200 m"]

  tab.reload()
  expect listed(tab) == ["100–200 m", "200–1300.5 m"] and tab.value("Tunnel heading, °") == "150.00"
  tab.type("Chosen stretch", "200–1300.5 m")
  expect tab.value("Tunnel heading, °") == "238.00"
}

test "a stretch that can't be added is refused with a reason, and changes nothing" {
  tab = open_two()
  cases = [
    ("150", "250", "That would overlap the stretch 100–200 m."),
    ("50", "400", "That would overlap the stretch 100–200 m."),
    ("400", "400", "To has to be beyond From."),
    ("1.250", "2000", "From isn't a chainage"),
    ("400", "", "To isn't a chainage"),
  ]

  tab.click("Add a stretch")
  for (from, to, reason) in cases {
    save(tab, from, to)
    expect tab.has_text(css("dialog .alert"), reason)
  }

  tab.click("Cancel")
  expect listed(tab) == ["100–200 m", "200–300 m"] and tab.is_disabled("Undo")
}

test "so is a change that would overlap the next stretch" {
  tab = open_two()
  tab.click("Change this stretch")
  save(tab, "100", "200.01")
  expect tab.texts(css("dialog .alert")) == ["That would overlap the stretch 200–300 m."]
  tab.click("Cancel")
  expect listed(tab) == ["100–200 m", "200–300 m"] and tab.is_disabled("Undo")
}

test "a stretch needs a heading within the circle" {
  tab = open_two()
  tab.click("Add a stretch")
  tab.type("Heading, °", each("", "360"))
  save(tab, "300", "400")
  expect tab.is_visible("New stretch") and listed(tab) == ["100–200 m", "200–300 m"]
}

test "a change sends readings to Elsewhere, at the survey's heading, as one step to undo" {
  tab = open_two()
  tab.type("Chosen stretch", "200–300 m")
  tab.click("Change this stretch")
  tab.type("From", "200.01")
  tab.press("enter")
  expect tab.texts(css(".plot .chosen-name")) == ["200.01–300 m"] and tab.count(css("article")) == 0
  expect tab.value("Tunnel heading, °") == "238.00"
  expect table_row(tab, "families", 2).starts_with("F1 | Elsewhere | 5 |")
  expect table_row(tab, "families", 2).ends_with("| Driven against the dip | Fair")

  tab.type("Chosen stretch", "Elsewhere")
  expect tab.is_disabled("Change this stretch") and tab.is_disabled("Remove this stretch")
  tab.click("Undo")
  expect listed(tab) == ["100–200 m", "200–300 m"] and tab.is_disabled("Undo")
}

test "a removed stretch's readings go to Elsewhere, and one Undo brings it back with its heading" {
  tab = open_two()
  tab.type("Chosen stretch", "200–300 m")
  tab.click("Remove this stretch")
  expect listed(tab) == ["100–200 m", "Elsewhere"]
  expect table_row(tab, "families", 2).starts_with("F1 | Elsewhere | 5 |")
  tab.click("Undo")
  expect tab.texts(css(".plot .chosen-name")) == ["200–300 m"]
  expect tab.value("Tunnel heading, °") == "238.00" and tab.is_disabled("Undo")
}

test "two tabs that add a stretch at the same time can't make an overlap, or lose one" {
  (first, second) = (open_two(), open_tab("/"))
  first.click("Add a stretch")
  second.click("Add a stretch")
  save(first, "300", "400")
  save(second, "350", "450")
  expect second.texts(css("dialog .alert")) == ["That would overlap the stretch 300–400 m."]
  save(second, "400", "450")
  expect listed(first) == ["100–200 m", "200–300 m", "300–400 m", "400–450 m"]
}

fn open_three() -> BrowserTab { open_drive("", [(0, 10, 40), (10, 20, 50), (20, 30, 60)]) }

test "a double click removes just the chosen stretch, as one step to undo" {
  tab = open_three()
  tab.type("Chosen stretch", "20–30 m")
  tab.double_click("Remove this stretch")
  expect listed(tab) == ["0–10 m", "10–20 m"]
  tab.click("Undo")
  expect listed(tab) == ["0–10 m", "10–20 m", "20–30 m"] and tab.is_disabled("Undo")
  expect tab.value("Tunnel heading, °") == "60.00"
}

test "two stretches that are chosen in turn are both removed" {
  tab = open_three()
  for name in each(["20–30 m", "10–20 m"], ["10–20 m", "20–30 m"]) {
    tab.type("Chosen stretch", name)
    tab.click("Remove this stretch")
  }

  expect listed(tab) == ["0–10 m"]
}

test "the first stretch is chosen after a reload, and when the chosen Elsewhere goes" {
  tab = open_drive(face("5", [(5, "135/60")]) + face("50", [(1, "135/60 NW")]), [
    (0, 10, 0), (10, 20, 0),
  ])
  expect listed(tab) == ["0–10 m", "10–20 m", "Elsewhere"]
  tab.type("Chosen stretch", "10–20 m")
  expect tab.texts(css(".plot .chosen-name")) == ["10–20 m"]
  tab.reload()
  expect tab.texts(css(".plot .chosen-name")) == ["0–10 m"]

  tab.type("Chosen stretch", "Elsewhere")
  expect tab.texts(css(".plot .chosen-name")) == ["Elsewhere"]
  tab.click("Leave out Crew, line 8")
  expect listed(tab) == ["0–10 m", "10–20 m"] and tab.value("Chosen stretch") == "0"
  expect tab.texts(css(".plot .chosen-name")) == ["0–10 m"]
}
