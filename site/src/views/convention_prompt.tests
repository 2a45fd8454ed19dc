import test_tabs { css }
import ../helpers { open_drive, open_with, three_faces, three_stretches, results, two_families }

with test_tabs

test "a suggestion is only previewed until it's confirmed" {
  tab = open_with(two_families, least_size: 3)
  tab.click("New notebook")
  tab.paste("Readings", "190/58\n192/61\n188/64\n300/30")
  expect tab.texts(css(".prompt p")) == [
    "This looks like Strike / dip, to the left. Read that way, 3 of 4 readings join the other notebooks' families. The rings on the plot show where they'd fall.",
  ]
  expect tab.count(css(".preview")) == 4 and tab.count(css(".pole")) == 8

  // The pole of 210/30 is 200 × √2 × sin 15° from the middle, toward 030°.
  expect tab.count(css(".preview[cx^='36.6'][cy^='-63.39']")) == 1

  tab.click("Confirm")
  expect results(tab) == ["100/58", "102/61", "098/64", "210/30"]
  expect tab.is_checked("Strike / dip, to the left")
  expect tab.count(css(".preview")) == 0 and tab.count(css(".pole")) == 12
}

test "with nothing to go on, the page says so" {
  tab = open_with("")
  tab.click("New notebook")
  expect tab.has_text(css(".prompt"), "Paste this crew's readings")
  tab.paste("Readings", "190/58\n192/61")
  expect tab.has_text(css(".prompt"), "don't show which convention")
    and not tab.is_visible("Confirm")
}

test "a suggestion goes by every stretch's families, and its rings are in their own stretch" {
  tab = open_drive(three_faces, three_stretches)
  tab.click("New notebook")
  tab.paste("Readings", "@ 150\n210/30\n212/31\n@ 250\n290/45")
  expect tab.has_text(css(".prompt"), "to the right. Read that way, 3 of 3 readings join")
  expect tab.count(css(".preview")) == 0 and tab.has_text(css(".prompt"), "Choose their stretch")
  tab.type("Chosen stretch", "100–200 m")
  expect tab.count(css(".preview")) == 2 and tab.has_text(css(".prompt"), "those in its stretch")
}
