import test_tabs { css }
import ../helpers { face, open_drive, open_with, table_row, two_families }

with test_tabs

test "every line has a row, and only an accepted one has angles" {
  tab = open_with(two_families + "\n100/60W\nmud", least_size: 3)
  tab.type("Declination, °E", "-10.04")
  tab.press("enter")
  expect table_row(tab, "table", 2)
    == "Crew | 2 | 100/60 | Dip direction / dip | -10.0° | 090.0° | 60.0° | 000.0° |  |  | F1 | wet"
  expect tab.texts(css("#table td:nth-child(11)"))
    == ["F1", "F1", "F1", "F1", "F2", "F2", "F2", "Unassigned", "Held", "Unreadable"]
  expect tab.texts(css("#table td:nth-child(7)")).filter(dip => not dip.is_empty()).size == 8
}

test "one plane from two notebooks is written the same way" {
  tab = open_with("135/54")
  tab.click("New notebook")
  tab.paste("Readings", "S50W 60SE")
  tab.type("Unit", "gon")
  tab.click("Strike / dip and side")
  expect table_row(tab, "table", 1)
    == "Crew | 1 | 135/54 | Dip direction / dip | 0.0° | 135.0° | 54.0° | 045.0° |  |  | Unassigned | "
  expect table_row(tab, "table", 2)
    == "Notebook 2 | 1 | S50W 60SE | Strike / dip and side, in gon | 0.0° | 135.0° | 54.0° | 045.0° |  |  | Unassigned | "
}

test "each row has its own notebook's declination" {
  tab = open_with("135/54")
  tab.click("New notebook")
  tab.paste("Readings", "132/54")
  tab.click("Dip direction / dip")
  tab.type("Declination, °E", "3")
  tab.press("enter")
  expect tab.texts(css("#table td:nth-child(5)")) == ["0.0°", "3.0°"]
  expect tab.texts(css("#table td:nth-child(6)")) == ["135.0°", "135.0°"]
}

test "a held reading has its chainage and stretch, and counts there once it's settled" {
  tab = open_drive(face("100", [(3, "148/60")]) + face("200", [(3, "148/60")]), [
    (100, 200, 148), (200, 300, 148),
  ])
  expect tab.texts(css(".labels > *")) == ["6 readings", "6 unassigned"]
  tab.click("New notebook")
  tab.paste("Readings", "@ 199.99\nN58E 60SE\nN58E 60")
  tab.click("Strike / dip and side")
  expect table_row(tab, "table", 8).ends_with("| 199.99 m | 100–200 m | Held | ")
  expect tab.texts(css("#review code")) == ["N58E 60"] and tab.count(css(".net .held")) == 2

  tab.type("Chosen stretch", "200–300 m")
  expect tab.texts(css("#review code")) == ["N58E 60"] and tab.count(css(".net .held")) == 0
  tab.click("Dips SE, 148/60: Notebook 2, line 3")
  expect table_row(tab, "families", 1).starts_with("F1 | 100–200 m | 5 |")
  expect tab.texts(css("#table td:nth-child(11)"))
    == ["F1", "F1", "F1", "Unassigned", "Unassigned", "Unassigned", "F1", "F1"]
}
