import test_tabs { css, open_tab }
import ../helpers { open_drive, open_with, results }

with test_tabs

test "the example is marked as one, and is cleared without a question" {
  tab = open_tab("/")
  expect tab.is_visible("Example data")
  tab.click("Start your own survey")
  expect tab.value("Readings") == "" and tab.count(css(".pole")) == 0
  expect not tab.is_visible("Example data") and tab.count(css(".column")) == 0
}

test "a person's own readings are replaced only if they agree" {
  tab = open_with("100/50")
  tab.click("Load the example")
  tab.click("Cancel")
  expect results(tab) == ["100/50"]

  tab.click("Load the example")
  tab.click("Replace")
  expect tab.is_visible("Example data")
  tab.click("Undo")
  expect results(tab) == ["100/50"]
}

test "so are their own stretches" {
  tab = open_drive("", [(100, 200, 148)])
  tab.click("New survey")
  expect tab.is_visible("Replace all the notebooks and stretches?")
  tab.click("Cancel")
  expect tab.texts(css(".column .head b")) == ["100–200 m"]
}
