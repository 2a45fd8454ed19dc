import test_tabs { css, open_tab }
import ../helpers { open_drive, open_with, three_faces, three_stretches, two_families }

with test_tabs

test "every reading is counted once" {
  tab = open_with(two_families + "\n100/60W\n100/61W\n# a note\nmud", least_size: 3)
  tab.click("New notebook")
  tab.paste("Readings", "1/1\n2/2\n3/3\n4/4\n5/5")
  expect tab.texts(css(".labels > *")) == [
    "16 readings",
    "4 in F1",
    "3 in F2",
    "1 unassigned",
    "2 held for review",
    "1 unreadable",
    "5 waiting for a convention",
  ]
  expect tab.has_text(css("#families .caution"), "leave out 8 readings")
}

test "a label leads to the unassigned list, or to a family's members" {
  tab = open_with(two_families, least_size: 3)
  expect tab.count(css("#families .caution")) == 0
  tab.click("1 unassigned")
  expect tab.texts(css("#table .written")) == ["270/20"]
  tab.click("3 in F2")
  expect tab.texts(css("#table .written")) == ["010/88", "190/88", "010/90"]
}

test "the example is settled from start to finish" {
  tab = open_tab("/")
  tab.click("16 waiting for a convention")
  tab.click("Confirm")
  tab.click("Dips S, 161.5/58: Équipe de nuit, line 5")
  tab.click("Dips NW, 317.5/35: Équipe de nuit, line 13")
  tab.click("Leave out Consultant, line 8")
  expect tab.texts(css(".labels strong")) == ["106 readings"] and tab.count(css(".pole")) == 63
  expect tab.count(css("article")) == 4 and tab.count(css("#families .caution")) == 0
  tab.type("Chosen stretch", "1260–1300 m")
  expect tab.count(css(".pole")) == 106 - 63 and tab.count(css("article")) == 4
}

test "the bar's parts are as long as their counts" {
  [four, three, one] = open_with(two_families, least_size: 3).bounding_boxes(css(".bar span"))
    else panic("there are three parts")
  expect (four.width / one.width).is_near(4.0, 0.05)
    and (three.width / one.width).is_near(3.0, 0.05)
}

test "the bar adds up each name over the stretches" {
  tab = open_drive(three_faces + "100/10\n@ ?\n100/10", three_stretches)
  expect tab.texts(css(".labels > *"))
    == ["36 readings", "11 in F1", "12 in F2", "5 in F3", "6 in F4", "2 unassigned"]
  tab.click("11 in F1")
  expect tab.texts(css("#table .written"))
    == List.filled(6, Text("148/60")) + List.filled(5, Text("160/60"))
}
