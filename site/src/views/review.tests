import test_tabs { css, open_tab, wait }
import ../helpers { open_with, results, two_families }

with test_tabs

test "a held reading stays out of the families until it's settled" {
  tab = open_with(two_families + "\n280/62E # faint", least_size: 3)
  expect tab.texts(css("#review .about p"))
    == ["Its numbers point one way, and its letters another.", "Note: faint"]
  expect tab.count(css("[data-family='1'] .pole")) == 4 and tab.count(css(".net .held")) == 2

  tab.click("Dips E, 100/62: Crew, line 9")
  expect tab.value("Readings").ends_with("\n280/62E [dips E] # faint")
  expect tab.count(css("[data-family='1'] .pole")) == 5 and tab.count(css(".net .held")) == 0
  expect tab.has_text(css("#review"), "Nothing to review.")
}

test "the other choice gives the other plane" {
  tab = open_with("280/62E")
  tab.click("Dips W, 280/62: Crew, line 1")
  expect results(tab) == ["280/62"]
}

test "a double click settles only one reading" {
  tab = open_with("280/62E\n280/63E\n280/64E")
  tab.double_click("Dips W, 280/62: Crew, line 1")
  expect results(tab) == ["280/62", "held for review", "held for review"]
}

test "a mistake is explained, and can be left out" {
  tab = open_with("100/95\n100/60")
  expect tab.has_text(css("#review li"), "The dip is past vertical.")
  tab.click("Leave out Crew, line 1")
  expect tab.value("Readings") == "# left out: 100/95\n100/60"
}

test "a line is found in its notebook, ready to be mended" {
  tab = open_tab("/")
  tab.click("Consultant, line 8")
  wait(100ms)
  expect tab.is_focused("Readings") and tab.texts(css(".revealed")) == ["held for review"]
  tab.press("backspace")
  tab.press("backspace")
  expect tab.texts(css(".revealed > :first-child")) == ["230/42"]
}

test "a long run of mistakes is cut short, and hides no held reading" {
  tab = open_with("100/95\n".repeat(20) + "280/62E")
  expect tab.count(css("#review li")) == 12 and tab.is_visible("And 9 more after these.")
  expect tab.is_visible("Crew, line 21")
}

test "both choices are drawn, on their buttons and on the plot" {
  tab = open_with("270/60E")
  expect tab.attribute(css(".choice:nth-child(1) path"), "transform") == "rotate(270)"
  expect tab.attribute(css(".choice:nth-child(2) path"), "transform") == "rotate(90)"
  expect tab.count(css(".held[transform^='translate(141.4 ']")) == 1
  expect tab.count(css(".held[transform^='translate(-141.4 ']")) == 1
}

test "a decision between the sides of a strike isn't applied to a dip direction" {
  tab = open_with("045/60 # wet")
  tab.click("Strike / dip and side")
  tab.click("Dips SE, 135/60: Crew, line 1")
  expect results(tab) == ["135/60"]

  tab.click("Dip direction / dip")
  expect results(tab) == ["can't be read"]
  expect tab.texts(css("#review .about p"))
    == ["Its decision doesn't fit the notebook's convention.", "Note: wet"]
  expect tab.value("Readings") == "045/60 [dips SE] # wet"

  tab.click("Strike / dip and side")
  expect results(tab) == ["135/60"] and tab.has_text(css("#review"), "Nothing to review.")
}

test "a saved decision that doesn't fit can be removed, and one Undo brings it back" {
  tab = open_with("045/60 [dips SE] # wet\n100/95")
  expect tab.count(css("#review button", text: "Remove the decision")) == 1
  tab.click("Remove the decision: Crew, line 1")
  expect tab.value("Readings") == "045/60 # wet\n100/95"
  expect results(tab) == ["045/60", "can't be read"]
  expect tab.texts(css("#review code")) == ["100/95"]

  tab.click("Undo")
  expect tab.value("Readings") == "045/60 [dips SE] # wet\n100/95"
  expect tab.texts(css("#review code")) == ["045/60 [dips SE]", "100/95"]
}

test "undoing the removal of a decision that was just typed keeps the typing" {
  tab = open_with("")
  tab.type("Readings", "045/60 [dips SE]")
  tab.click("Remove the decision: Crew, line 1")
  expect results(tab) == ["045/60"]
  tab.click("Undo")
  expect tab.value("Readings") == "045/60 [dips SE]" and results(tab) == ["can't be read"]
}

test "a line that's held by its decision can't be settled on a side that it doesn't offer" {
  tab = open_with("045/60 SE")
  tab.click("Dips NE, 045/60: Crew, line 1")
  tab.click("Strike / dip and side")
  expect results(tab) == ["held for review"]
  expect tab.is_disabled("Dips NW, 315/60: Crew, line 1")
  expect tab.texts(css("#review .about p"))[1..]
    == ["“Dips NW” wouldn't fit the notebook's convention."]

  tab.click("Dips SE, 135/60: Crew, line 1")
  expect results(tab) == ["135/60"] and tab.value("Readings") == "045/60 SE [dips SE]"
}

test "a mark isn't counted, and one that can't be read is explained and can't be left out" {
  tab = open_with("@ 1240\n110/40\n@ 1.250\n130/40\n@ ?\n135/60 @ 1240")
  expect tab.texts(css(".labels > *")) == ["4 readings", "2 unassigned", "2 unreadable"]
  expect tab.texts(css("#review code")) == ["@ 1.250", "135/60 @ 1240"]
  expect tab.has_text(css("#review li:first-child"), "The readings under it have no chainage.")
  expect tab.is_visible("Leave out Crew, line 6") and not tab.is_visible("Leave out Crew, line 3")
}
