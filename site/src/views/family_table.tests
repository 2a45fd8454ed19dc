import test_tabs { css, open_tab }
import ../helpers {
  face, open_drive, open_with, table_row, three_faces, three_stretches, two_faces, two_families,
}

with test_tabs

test "each family's average, scatter and angle to the tunnel" {
  tab = open_with(two_families, least_size: 3)
  tab.type("Tunnel heading, °", "70")
  tab.press("enter")
  expect table_row(tab, "families", 1)
    == "F1 |  | 4 | 100.0° | 60.0° | 010.0° | ± 7.1° | 99 | 48.6° | 60.0° | Driven with the dip | Very favorable"

  // K is 2 / (2 - 2 cos 2°).
  expect table_row(tab, "families", 2)
    == "F2 |  | 3 | 010.0° | 90.0° | 280.0° | ± 1.6° | 1642 | 30.0° | 30.0° | Runs along the tunnel | Very unfavorable"
}

test "the table says when it's empty" {
  expect open_with("").is_visible("There are no families yet.")
}

test "a flat family has no strike" {
  expect table_row(open_with("010/0\n100/0\n250/0", least_size: 3), "families", 1)
    == "F1 |  | 3 | 000.0° | 0.0° |  | ± 0.0° |  | 0.0° |  | Nearly flat | Fair"
}

test "a set that leans both ways across the drive is upright, on its card, in its row and in the file" {
  (first, average) = each(("148/86", "148"), ("148/88", "328"))
  tab = open_with("{first}\n148/88\n148/90\n328/88\n328/87")
  tab.type("Tunnel heading, °", each("148", "328"))
  tab.press("enter")
  expect tab.texts(css("article .average")) == ["{average}/89.8"]
  expect tab.texts(css("article footer small")) == ["Upright, across the tunnel"]
  expect tab.texts(css("article .badge")) == ["Fair"]

  row = table_row(tab, "families", 1)
  expect row.starts_with("F1 |  | 5 | {average}.0° | 89.8° |")
  expect row.ends_with("| 89.8° | 90.0° | Upright, across the tunnel | Fair")

  tab.click("Download CSV of the families")
  expect tab.downloads()[0]
    .text()
    .lines()[1]
    .ends_with(",89.8,90,\"Upright, across the tunnel\",Fair,")
}

test "each stretch's families have a row, at that stretch's heading, whichever is chosen" {
  tab = open_drive(
    two_faces + face("300", [(5, "148/60")]),
    [(100, 200, 148), (200, 300, 238)],
    heading: 328,
  )
  tab.type("Chosen stretch", each("100–200 m", "Elsewhere"))
  figures = "5 | 148.0° | 60.0° | 058.0° | ± 0.0° | "
  expect [1, 2, 3].map(row => table_row(tab, "families", row)) == [
    "F1 | 100–200 m | {figures} | 60.0° | 90.0° | Driven with the dip | Very favorable",
    "F1 | 200–300 m | {figures} | 0.0° | 0.0° | Runs along the tunnel | Very unfavorable",
    "F1 | Elsewhere | {figures} | 60.0° | 90.0° | Driven against the dip | Fair",
  ]
  expect tab.has_text(css("#families .footnote"), "has its own heading in each stretch")
}

test "the ratings aren't cut off on a laptop" {
  tab = open_tab("/")

  // 1,009 pixels are what a scroll bar leaves of 1,024.
  tab.resize(each(1009, 1024, 1200, 1280), 768)
  panel = tab.bounding_box(css("#families"))
  expect tab.count(css("#families .badge")) == 8
  expect tab.bounding_boxes(css("#families .badge"))
    .all(badge => badge.x + badge.width < panel.x + panel.width - 20.0)
}

test "the rows are in order of chainage" {
  tab = open_drive(three_faces, three_stretches.reversed())
  expect tab.texts(css("#families .tag")) == ["F1", "F2", "F2", "F3", "F4", "F1"]
}
