import test_tabs { css, open_tab, wait }
import ../helpers { open_drive, open_with, results }

with test_tabs

test "a burst of typing is one step, and a decision is another" {
  tab = open_with("100/50")
  expect tab.is_disabled("Undo")
  tab.type("Readings", "280/62")
  tab.type("Readings", "280/62E")
  tab.click("Dips E, 100/62: Crew, line 1")

  tab.click("Undo")
  expect tab.value("Readings") == "280/62E" and results(tab) == ["held for review"]
  tab.click("Undo")
  expect tab.value("Readings") == "100/50" and tab.is_disabled("Undo")
  tab.click("Redo")
  tab.click("Redo")
  expect results(tab) == ["100/62"] and tab.is_disabled("Redo")
}

test "a pause in typing begins a new step" {
  tab = open_with("")
  tab.type("Readings", "100/50")
  wait(3s)
  tab.type("Readings", "100/60")
  tab.click("Undo")
  expect results(tab) == ["100/50"]
}

test "the keys bring a removed notebook back, and take it away again" {
  tab = open_with("100/50")
  tab.click("Remove Crew")
  tab.press("ctrl+z")
  expect results(tab) == ["100/50"]
  tab.press("ctrl+shift+z")
  expect results(tab).is_empty()
}

test "Undo can't erase another tab's work" {
  first = open_with("100/50")
  first.type("Readings", "100/60")
  expect first.is_enabled("Undo")
  open_tab("/").type("Readings", "100/70")
  expect first.is_disabled("Undo") and results(first) == ["100/70"]
}

test "the example is marked as one, and is cleared without a question" {
  tab = open_tab("/")
  expect tab.is_visible("Example data")
  tab.click("Start your own survey")
  expect tab.value("Readings") == "" and tab.count(css(".pole")) == 0
  expect not tab.is_visible("Example data") and tab.count(css(".column")) == 0
}

test "a person's own readings are replaced only if they agree" {
  tab = open_with("100/50")
  tab.click("Load the example")
  tab.click("Cancel")
  expect results(tab) == ["100/50"]

  tab.click("Load the example")
  tab.click("Replace")
  expect tab.is_visible("Example data")
  tab.click("Undo")
  expect results(tab) == ["100/50"]
}

test "so are their own stretches" {
  tab = open_drive("", [(100, 200, 148)])
  tab.click("New survey")
  expect tab.is_visible("Replace all the notebooks and stretches?")
  tab.click("Cancel")
  expect tab.texts(css(".column .head b")) == ["100–200 m"]
}
