import test_tabs { BrowserTab, css, open_tab }
import ../helpers {
  face, grid, open_drive, open_with, table_row, three_faces, three_stretches, two_faces,
  two_families,
}

with test_tabs

test "each family's average, scatter and angle to the tunnel" {
  tab = open_with(two_families, least_size: 3)
  tab.type("Tunnel heading, °", "70")
  tab.press("enter")
  expect table_row(tab, "families", 1)
    == "F1 |  | 4 | 100.0° | 60.0° | 010.0° | ± 7.1° | 99 | 48.6° | 60.0° | Driven with the dip | Very favorable"

  // K is 2 / (2 - 2 cos 2°).
  expect table_row(tab, "families", 2)
    == "F2 |  | 3 | 010.0° | 90.0° | 280.0° | ± 1.6° | 1642 | 30.0° | 30.0° | Runs along the tunnel | Very unfavorable"
}

test "the table says when it's empty" {
  expect open_with("").is_visible("There are no families yet.")
}

test "a flat family has no strike" {
  expect table_row(open_with("010/0\n100/0\n250/0", least_size: 3), "families", 1)
    == "F1 |  | 3 | 000.0° | 0.0° |  | ± 0.0° |  | 0.0° |  | Nearly flat | Fair"
}

test "a set that leans both ways across the drive is upright, on its card, in its row and in the file" {
  (first, average) = each(("148/86", "148"), ("148/88", "328"))
  tab = open_with("{first}\n148/88\n148/90\n328/88\n328/87")
  tab.type("Tunnel heading, °", each("148", "328"))
  tab.press("enter")
  expect tab.texts(css("article .average")) == ["{average}/89.8"]
  expect tab.texts(css("article footer small")) == ["Upright, across the tunnel"]
  expect tab.texts(css("article .badge")) == ["Fair"]

  row = table_row(tab, "families", 1)
  expect row.starts_with("F1 |  | 5 | {average}.0° | 89.8° |")
  expect row.ends_with("| 89.8° | 90.0° | Upright, across the tunnel | Fair")

  tab.click("Download CSV of the families")
  expect tab.downloads()[0]
    .text()
    .lines()[1]
    .ends_with(",89.8,90,\"Upright, across the tunnel\",Fair,")
}

// 57 nearly upright fractures, and eleven strays that dip less than 75°.
const crowd_and_strays = """
  045/51 053/65 060/79 063/51 063/60 065/70 065/85 066/75 067/36 067/77
  067/81 067/86 070/86 071/83 071/87 071/87 073/77 073/80 073/84 074/77
  074/86 074/87 074/88 075/44 075/87 076/82 078/67 078/77 078/82 079/77
  081/80 081/82 081/84 082/85 085/87 089/85 096/38 101/35 106/44 241/89
  242/85 243/88 246/87 247/77 247/87 247/87 248/84 249/84 250/76 250/84
  251/83 251/84 252/76 254/88 256/77 256/82 256/89 257/86 257/88 258/79
  258/87 259/82 259/87 260/90 261/87 261/89 262/83 263/85
  """

test "strays beside a crowd don't cut it in two, in either order" {
  var readings = crowd_and_strays.words().list()
  if each(false, true) { readings.reverse() }
  tab = open_with(readings.join("\n"))
  tab.type("Tunnel heading, °", "148")
  tab.press("enter")
  expect table_row(tab, "families", 1)
    == "F1 |  | 57 | 073.6° | 89.2° | 343.6° | ± 9.9° | 66 | 15.6° | 15.6° | Runs along the tunnel | Very unfavorable"
  expect tab.texts(css(".results .tag")).map(tag => tag == "F1")
    == readings.map(reading => reading[4..] >= "75")

  // Five of the strays are a family of their own, 52° away.
  expect table_row(tab, "families", 2).starts_with("F2 |  | 5 | 089.2° | 38.4° |")
  expect tab.texts(css(".labels > *")) == ["68 readings", "57 in F1", "5 in F2", "6 unassigned"]
}

test "each stretch's families have a row, at that stretch's heading, whichever is chosen" {
  tab = open_drive(
    two_faces + face("300", [(5, "148/60")]),
    [(100, 200, 148), (200, 300, 238)],
    heading: 328,
  )
  tab.type("Chosen stretch", each("100–200 m", "Elsewhere"))
  figures = "5 | 148.0° | 60.0° | 058.0° | ± 0.0° | "
  expect [1, 2, 3].map(row => table_row(tab, "families", row)) == [
    "F1 | 100–200 m | {figures} | 60.0° | 90.0° | Driven with the dip | Very favorable",
    "F1 | 200–300 m | {figures} | 0.0° | 0.0° | Runs along the tunnel | Very unfavorable",
    "F1 | Elsewhere | {figures} | 60.0° | 90.0° | Driven against the dip | Fair",
  ]
  expect tab.has_text(css("#families .footnote"), "has its own heading in each stretch")
}

test "the ratings aren't cut off on a laptop" {
  tab = open_tab("/")

  // 1,009 pixels are what a scroll bar leaves of 1,024.
  tab.resize(each(1009, 1024, 1200, 1280), 768)
  panel = tab.bounding_box(css("#families"))
  expect tab.count(css("#families .badge")) == 8
  expect tab.bounding_boxes(css("#families .badge"))
    .all(badge => badge.x + badge.width < panel.x + panel.width - 20.0)
}

test "the rows are in order of chainage" {
  tab = open_drive(three_faces, three_stretches.reversed())
  expect tab.texts(css("#families .tag")) == ["F1", "F2", "F2", "F3", "F4", "F1"]
}

// Each family's count, dip direction, dip and rating, whatever its name.
fn figures(tab: BrowserTab) -> List<Text> {
  List
    .filled_by(tab.count(css("#families tbody tr:has(td + td)")), at => {
      cells = table_row(tab, "families", at + 1).split_text(" | ").list()
      "{cells[2]} at {cells[3]} {cells[4]}, {cells[11]}"
    })
    .sorted()
}

test "two neighboring sets each have a row, and so the worse rating shows" {
  readings = grid([125, 130, 135, 140, 145, 155, 160, 165, 170, 175], [60, 65, 70, 75, 80])
  expect figures(open_with(readings, heading: 105))
    == ["25 at 135.0° 69.9°, Very favorable", "25 at 165.0° 69.9°, Very unfavorable"]
}

test "a crowd with no neighbor keeps its steepest readings, and so its rating" {
  readings = grid([130, 135, 140], [28, 32, 36, 40, 44, 48, 52, 56, 60, 64])
  expect figures(open_with(readings, heading: 45)) == ["30 at 135.0° 45.9°, Very unfavorable"]
}

test "two families of 25 stay when a slider is raised to less than that" {
  readings = grid([125, 130, 135, 140, 145], [40, 45, 50, 55, 60, 68, 73, 78, 83, 88])
  tab = open_with(readings, heading: 148)
  both: List<Text> = ["25 at 135.0° 49.8°, Very favorable", "25 at 135.0° 77.9°, Very favorable"]
  for size in 2..=25 {
    tab.type("Smallest family", "{size}")
    expect figures(tab) == both
  }

  tab.type("Smallest family", "5")
  tab.type("Smallest share", "25")
  expect tab.is_visible("A family takes at least 13 readings") and figures(tab) == both
}
