// The survey's Undo and Redo. The keys in the readings are tested with their field.
import test_tabs { open_tab, wait }
import ./helpers { open_blank, open_with, results }

with test_tabs

test "a burst of typing is one step, and a decision is another" {
  tab = open_with("100/50")
  expect tab.is_disabled("Undo")
  tab.type("Readings", "280/62")
  tab.type("Readings", "280/62E")
  tab.click("Dips E, 100/62: Crew, line 1")

  tab.click("Undo")
  expect tab.value("Readings") == "280/62E" and results(tab) == ["held for review"]
  tab.click("Undo")
  expect tab.value("Readings") == "100/50" and tab.is_disabled("Undo")
  tab.click("Redo")
  tab.click("Redo")
  expect results(tab) == ["100/62"] and tab.is_disabled("Redo")
}

test "a pause in typing begins a new step" {
  tab = open_with("")
  tab.type("Readings", "100/50")
  wait(3s)
  tab.type("Readings", "100/60")
  tab.click("Undo")
  expect results(tab) == ["100/50"]
}

test "the keys bring a removed notebook back, and take it away again" {
  tab = open_with("100/50")
  tab.click("Remove Crew")
  tab.press("ctrl+z")
  expect results(tab) == ["100/50"]
  tab.press("ctrl+shift+z")
  expect results(tab).is_empty()
}

test "Undo can't erase another tab's work" {
  first = open_with("100/50")
  first.type("Readings", "100/60")
  expect first.is_enabled("Undo")
  open_tab("/").type("Readings", "100/70")
  expect first.is_disabled("Undo") and results(first) == ["100/70"]
}

test "to Undo, a press of the keys in the readings is one more change" {
  tab = open_blank()
  tab.paste("Readings", "135/60\n")
  wait(3s)
  tab.paste("Readings", "140/58\n")
  tab.press_in("Readings", "ctrl+z")
  expect tab.value("Readings") == "135/60\n"
  tab.click("Undo")
  expect tab.value("Readings") == "135/60\n140/58\n"
  tab.click("Undo")
  expect tab.value("Readings") == "135/60\n"
}
