import test_tabs { BrowserTab, css, wait }
import ../helpers { face, long_drive, open_drive, three_faces, three_stretches, two_faces }

with test_tabs

// The words in one of the chart's rows, in the column of the stretch that has this name.
fn cell(tab: BrowserTab, stretch: Str, row: Str) -> Text {
  tab.texts(css(".column:has([aria-label='{stretch}']) {row} .words")).join("")
}

fn named(name: Str) -> Text { "[data-family-name={name}]" }

test "each name has a row of ratings, and each stretch has its worst" {
  tab = open_drive(three_faces, three_stretches)
  stretches = ["0–100 m", "100–200 m", "200–300 m"]
  expect tab.texts(css(".names .tag")) == ["F1", "F2", "F3", "F4"]
  expect stretches.map(it => cell(tab, it, named("F1"))) == ["Very favorable", "", "Very favorable"]
  expect stretches.map(it => cell(tab, it, named("F3"))) == ["", "Unfavorable", ""]
  expect stretches.all(it => cell(tab, it, ".worst") == "Very unfavorable")
  expect tab.texts(css("#ratings-2"))
    == ["F4: Very unfavorable. F1: Very favorable. Worst: Very unfavorable."]

  // A rating is level with its name, though F4 comes before F1 in this stretch.
  for at, label in tab.bounding_boxes(css(".names > :has(.tag)")) {
    expect tab.bounding_boxes(css(named("F{at + 1}"))).all(it => it.y.is_near(label.y, 0.5))
  }
}

test "a stretch without families says so, and Elsewhere is set apart" {
  tab = open_drive(two_faces, [(100, 200, 148), (200.01, 300, 238)], heading: 328)
  expect tab.texts(css(".column .head b")) == ["100–200 m", "200.01–300 m", "Elsewhere"]
  expect tab.texts(css(".column .head small")) == ["148°", "238°", "328°"]
  expect tab.texts(css(".column .worst .none")) == ["No families"]
  expect tab.count(css(".column:has(.none) .rated")) == 0
    and cell(tab, "Elsewhere", ".worst") == "Fair"
  [_, last, elsewhere] = tab.bounding_boxes(css(".column")) else panic("there are three columns")
  expect elsewhere.x > last.x + last.width + 5.0
}

test "stretches and the gaps between them are to scale, even with no readings" {
  tab = open_drive("", [(1000, 1100, 0), (1150, 1450, 0)])
  [short, long] = tab.bounding_boxes(css(".column")) else panic("there's no Elsewhere")
  expect (long.width / short.width).is_near(3.0, 0.01)
    and ((long.x - short.x) / short.width).is_near(1.5, 0.01)
  expect tab.texts(css(".column .worst")) == ["No families", "No families"]
}

test "a stretch is chosen by a click or the arrow keys, and its ratings follow its heading" {
  tab = open_drive(two_faces + face("?", [(1, "100/40")]), [(100, 200, 148), (200, 300, 238)])
  tab.click(css(".column:nth-child(2) .worst"))
  expect tab.texts(css(".plot .chosen-name")) == ["200–300 m"]
  tab.press("right")
  expect tab.texts(css(".plot .chosen-name")) == ["Elsewhere"] and tab.count(css(".pole")) == 1
  tab.press("left")
  tab.type("Tunnel heading, °", "328")
  tab.press("enter")
  expect tab.texts(css(".worst .words")) == ["Very favorable", "Fair"]
}

test "each of 30 stretches can be read and chosen, on a laptop and on a phone" {
  set_time_limit(240s)
  (text, stretches) = long_drive()
  tab = open_drive(text, stretches)
  for width in [1366, 360] {
    tab.resize(width, 768)
    expect not tab.overflows_horizontally(css("html"))
    expect tab.bounding_boxes(css(".column")).all(column => column.width >= 44.0)
    expect not tab.overflows_horizontally(css("#column-0"))
  }

  for index, (from, to, _) in stretches {
    tab.click(css("#column-{index}"))
    expect tab.texts(css(".plot .chosen-name")) == ["{from.units / 100}–{to.units / 100} m"]
  }

  // The keys lead all the way back, through columns that are out of view.
  tab.resize(1366, 768)
  for _ in 1..30 { tab.press("left") }
  expect tab.texts(css(".plot .chosen-name")) == ["1000–1020 m"]
  expect tab.count(css(".pole")) == 100 and tab.count(css(".worst .rated")) == 30
  tab.click("Fit the whole drive")
  expect not tab.overflows_horizontally(css(".chart"))
}

test "the chart scrolls to a stretch that's picked from the list, or added" {
  tab = open_drive("", [(0, 20, 0), (5000, 5020, 0)])
  tab.resize(360, 768)
  chart = tab.bounding_box(css(".chart"))
  tab.type("Chosen stretch", "5000–5020 m")
  wait(100ms)
  expect tab.bounding_box(css("#column-1")).overlaps(chart)
  expect not tab.bounding_box(css("#column-0")).overlaps(chart)

  tab.click("Add a stretch")
  tab.type("From", "9000")
  tab.type("To", "9020")
  tab.click("Save")
  wait(100ms)
  expect tab.bounding_box(css("#column-2")).overlaps(chart)
}
