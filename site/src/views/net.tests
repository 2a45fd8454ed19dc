import test_tabs { BrowserTab, css, wait }
import ../helpers { open_with, two_families }

with test_tabs

test "each reading is a dot in its family's color, where its pole belongs" {
  tab = open_with(two_families, least_size: 3)
  expect tab.count(css("[data-family='1'] .pole")) == 4
  expect tab.count(css("[data-family='2'] .pole")) == 3

  // The pole of 270/20 is 200 × √2 × sin 10° to the east.
  expect tab.attribute(css(".unassigned .pole"), "cx") == "49.1"
  expect tab.attribute(css(".unassigned .pole"), "cy") == "0"

  // The pole of 100/60 is 141.4 from the middle, toward 280°.
  expect tab.attribute(css(".average[data-family='1']"), "transform") == "translate(-139.3 -24.6)"
  expect tab.attribute(css(".tunnel"), "transform") == "rotate(100)"
}

test "only the upright family's cone crosses the rim" {
  tab = open_with(two_families, least_size: 3)
  expect tab.count(css("[data-family='1'] .cone")) == 1
  expect tab.count(css("[data-family='2'] .cone")) == 2
}

fn points_of(tab: BrowserTab, selector: Str) -> List<Text> {
  (tab.attribute(css(selector), "points") else "").split(' ').list().map(point => Text(point))
}

test "a family's curve follows its strike, and its cone is as wide as the reach" {
  tab = open_with("180/60\n".repeat(3), least_size: 3)
  curve = points_of(tab, ".great-circle")
  expect curve.first() == "200,0" and curve.last() == "-200,0"

  // With a reach of 30°, the cone starts at a line whose parts are ½ east, ¾ north and √3/4 down.
  tab.type("Family's reach", "30")
  expect points_of(tab, ".cone").first() == "83.5,-125.3"
}

test "a dot names its reading, and leads to its line" {
  tab = open_with(two_families, least_size: 3)
  expect tab.attribute(css(".unassigned .pole"), "data-tip") == "270/20 · Crew, line 8"
  tab.click(css(".unassigned .pole"))
  wait(100ms)
  expect tab.attribute(css(".revealed"), "value") == "8"
}
