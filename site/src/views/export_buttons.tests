import csv
import test_tabs
import ../helpers { open_drive, open_with, two_faces, two_families }

with test_tabs

test "the families' file has the heading that its angles go by" {
  tab = open_with(two_families, least_size: 3)
  tab.type("Tunnel heading, °", "70")
  tab.press("enter")
  tab.click("Download CSV of the families")
  expect tab.downloads()[0].name == "fracture-families.csv"
  expect tab.downloads()[0].body.starts_with("\u{feff}")
  expect tab.downloads()[0].text().lines() == [
    "Family,Count,Dip direction,Dip,Strike (right-hand rule),Scatter,Fisher K,Tunnel heading,Angle to axis,Strike to heading,How it lies,Rating,Stretch",
    "F1,4,100,60,10,7.1,99,70,48.6,60,Driven with the dip,Very favorable,",
    "F2,3,10,90,280,1.6,1642,70,30,30,Runs along the tunnel,Very unfavorable,",
  ]
}

test "a figure that a family doesn't have is left empty in the file" {
  tab = open_with("010/0\n100/0\n250/0", least_size: 3)
  tab.click("Download CSV of the families")
  expect tab.downloads()[0].text().lines()[1] == "F1,3,0,0,,0,,100,0,,Nearly flat,Fair,"
}

test "the readings' file has every line whatever the filter, and nothing that a spreadsheet would run" {
  tab = open_with("10/12 # =1+1\n100/60W # wet, open")
  tab.type("Declination, °E", "-2.25")
  tab.press("enter")
  tab.click("1 unassigned")
  tab.click("Download CSV of all the readings")
  expect csv.rows(tab.downloads()[0].text(), ',')[1..].map(cells => cells.join("|")) == [
    "Crew|1|'10/12|Dip direction / dip|-2.25|7.75|12|277.75|Unassigned|'=1+1||",
    "Crew|2|'100/60W|Dip direction / dip|-2.25||||Held|wet, open||",
  ]
}

test "a flat and an upright reading each have one spelling in the file, by true north" {
  tab = open_with("250/0\n270/90\n178/90")
  tab.type("Declination, °E", "3")
  tab.press("enter")
  tab.click("Download CSV of all the readings")
  expect csv.rows(tab.downloads()[0].text(), ',')[1..].map(cells => cells[5..8].join("|"))
    == ["0|0|", "93|90|3", "1|90|271"]
}

test "a copy has tabs between its cells" {
  tab = open_with(two_families, least_size: 3)
  tab.click("Copy the families")
  expect (tab.copied() else "").contains("F1\t4\t100\t60\t")
  tab.click("Copy all the readings")
  expect (tab.copied() else "").lines().size == 9
}

test "an empty table isn't offered" {
  expect open_with("").is_disabled("Download CSV of the families")
}

test "both files name each row's stretch, and a family has its stretch's heading" {
  tab = open_drive(
    two_faces + "@ 1+244,5\n100/40\n@ ?\n110/40",
    [(100, 200, 148), (200, 300, 238)],
    heading: 328,
  )
  tab.click("Download CSV of the families")
  expect tab.downloads()[0].text().lines()[1..] == [
    "F1,5,148,60,58,0,,148,60,90,Driven with the dip,Very favorable,100–200 m",
    "F1,5,148,60,58,0,,238,0,0,Runs along the tunnel,Very unfavorable,200–300 m",
  ]

  tab.click("Download CSV of all the readings")
  ends = csv.rows(tab.downloads()[1].text(), ',').map(cells => cells[10..].join("|"))
  expect ends
    == ["Chainage|Stretch"]
      + List.filled(5, Text("100|100–200 m"))
      + List.filled(5, Text("200|200–300 m"))
      + ["1244.5|Elsewhere", "|Elsewhere"]
}
