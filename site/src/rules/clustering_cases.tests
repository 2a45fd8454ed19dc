// Cases of the search, from pasted readings to the table of families.
import test_tabs { BrowserTab, css }
import ../helpers { grid, open_with, table_row }

with test_tabs

// Each family's count, dip direction, dip and rating, whatever its name.
fn figures(tab: BrowserTab) -> List<Text> {
  List
    .filled_by(tab.count(css("#families tbody tr:has(td + td)")), at => {
      cells = table_row(tab, "families", at + 1).split_text(" | ").list()
      "{cells[2]} at {cells[3]} {cells[4]}, {cells[11]}"
    })
    .sorted()
}

// 57 nearly upright fractures, and eleven strays that dip less than 75°.
const crowd_and_strays = """
  045/51 053/65 060/79 063/51 063/60 065/70 065/85 066/75 067/36 067/77
  067/81 067/86 070/86 071/83 071/87 071/87 073/77 073/80 073/84 074/77
  074/86 074/87 074/88 075/44 075/87 076/82 078/67 078/77 078/82 079/77
  081/80 081/82 081/84 082/85 085/87 089/85 096/38 101/35 106/44 241/89
  242/85 243/88 246/87 247/77 247/87 247/87 248/84 249/84 250/76 250/84
  251/83 251/84 252/76 254/88 256/77 256/82 256/89 257/86 257/88 258/79
  258/87 259/82 259/87 260/90 261/87 261/89 262/83 263/85
  """

test "strays beside a crowd don't cut it in two, in either order" {
  var readings = crowd_and_strays.words().list()
  if each(false, true) { readings.reverse() }
  tab = open_with(readings.join("\n"))
  tab.type("Tunnel heading, °", "148")
  tab.press("enter")
  expect table_row(tab, "families", 1)
    == "F1 |  | 57 | 073.6° | 89.2° | 343.6° | ± 9.9° | 66 | 15.6° | 15.6° | Runs along the tunnel | Very unfavorable"
  expect tab.texts(css(".results .tag")).map(tag => tag == "F1")
    == readings.map(reading => reading[4..] >= "75")

  // Five of the strays are a family of their own, 52° away.
  expect table_row(tab, "families", 2).starts_with("F2 |  | 5 | 089.2° | 38.4° |")
  expect tab.texts(css(".labels > *")) == ["68 readings", "57 in F1", "5 in F2", "6 unassigned"]
}

test "two neighboring sets each have a row, and so the worse rating shows" {
  readings = grid([125, 130, 135, 140, 145, 155, 160, 165, 170, 175], [60, 65, 70, 75, 80])
  expect figures(open_with(readings, heading: 105))
    == ["25 at 135.0° 69.9°, Very favorable", "25 at 165.0° 69.9°, Very unfavorable"]
}

test "a crowd with no neighbor keeps its steepest readings, and so its rating" {
  readings = grid([130, 135, 140], [28, 32, 36, 40, 44, 48, 52, 56, 60, 64])
  expect figures(open_with(readings, heading: 45)) == ["30 at 135.0° 45.9°, Very unfavorable"]
}

test "two families of 25 stay when a slider is raised to less than that" {
  readings = grid([125, 130, 135, 140, 145], [40, 45, 50, 55, 60, 68, 73, 78, 83, 88])
  tab = open_with(readings, heading: 148)
  both: List<Text> = ["25 at 135.0° 49.8°, Very favorable", "25 at 135.0° 77.9°, Very favorable"]
  for size in 2..=25 {
    tab.type("Smallest family", "{size}")
    expect figures(tab) == both
  }

  tab.type("Smallest family", "5")
  tab.type("Smallest share", "25")
  expect tab.is_visible("A family takes at least 13 readings") and figures(tab) == both
}
