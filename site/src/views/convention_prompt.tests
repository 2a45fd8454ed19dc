import test_tabs { css }
import ../helpers { open_with, results, two_families }

with test_tabs

test "a suggestion is only previewed until it's confirmed" {
  tab = open_with(two_families)
  tab.click("New notebook")
  tab.paste("Readings", "190/58\n192/61\n188/64\n300/30")
  expect tab.texts(css(".prompt p")) == [
    "This looks like Strike / dip, to the left. Read that way, 3 of 4 readings join the other notebooks' families. The rings on the plot show where they'd fall.",
  ]
  expect tab.count(css(".preview")) == 4 and tab.count(css(".pole")) == 8

  // The pole of 210/30 is 200 × √2 × sin 15° from the middle, toward 030°.
  expect tab.count(css(".preview[cx^='36.6'][cy^='-63.39']")) == 1

  tab.click("Confirm")
  expect results(tab) == ["100/58", "102/61", "098/64", "210/30"]
  expect tab.is_checked("Strike / dip, to the left")
  expect tab.count(css(".preview")) == 0 and tab.count(css(".pole")) == 12
}

test "with nothing to go on, the page says so" {
  tab = open_with("")
  tab.click("New notebook")
  expect tab.has_text(css(".prompt"), "Paste this crew's readings")
  tab.paste("Readings", "190/58\n192/61")
  expect tab.has_text(css(".prompt"), "don't show which convention")
    and not tab.is_visible("Confirm")
}
