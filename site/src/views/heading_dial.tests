// Turning the tunnel, by its arrow or by the field above the plot.
import test_tabs { BrowserTab, css }
import ../helpers { face, open_drive, open_with, two_faces, two_families }

with test_tabs

const heading = "Tunnel heading, °"

// Takes hold of the tunnel's arrow, and pulls it to the plot's south-west.
fn pull_tunnel(tab: BrowserTab) {
  tab.hover(css(".handle"))
  tab.pointer_down()
  tab.point_at(css(".net"), -150.0, 150.0)
}

test "dragging the tunnel turns it, as one step to undo" {
  tab = open_with(two_families, least_size: 3)
  pull_tunnel(tab)
  expect tab.value(heading) == "225.00" and tab.is_disabled("Undo")
  tab.pointer_up()
  tab.point_at(css(".net"), 10.0, 10.0)
  expect tab.attribute(css(".tunnel"), "transform") == "rotate(225)"
  tab.click("Undo")
  expect tab.value(heading) == "100.00" and tab.is_disabled("Undo")
}

test "Escape gives up a drag" {
  tab = open_with(two_families, least_size: 3)
  pull_tunnel(tab)
  tab.press("escape")
  tab.point_at(css(".net"), 10.0, 10.0)
  tab.pointer_up()
  expect tab.value(heading) == "100.00" and tab.is_disabled("Undo")
}

test "so does a touch that's interrupted" {
  tab = open_with(two_families, least_size: 3)
  tab.finger_down(css(".handle"), 18.0, 18.0)
  tab.finger_move(css(".net"), -150.0, 150.0)
  expect tab.value(heading) == "225.00"
  tab.cancel_touch()
  expect tab.value(heading) == "100.00"
}

test "a heading is typed, and one past a full circle isn't used" {
  tab = open_with(two_families, least_size: 3)
  tab.type(heading, "12.5")
  tab.press("enter")
  tab.type(heading, "400")
  tab.press("enter")
  expect tab.attribute(css(".tunnel"), "transform") == "rotate(12.5)"
}

test "the arrow sits on the rim, at the heading" {
  tab = open_with("")
  (net, arrow) = (tab.bounding_box(css(".net")), tab.bounding_box(css(".handle")))
  east = arrow.x + arrow.width / 2.0 - net.x - net.width / 2.0
  north = net.y + net.height / 2.0 - arrow.y - arrow.height / 2.0
  expect east.atan2(north).to_degrees().is_near(100.0, 0.5)
}

// Chooses each stretch in turn, which leaves the last one chosen.
fn headings(tab: BrowserTab) -> List<Text> {
  ["100–200 m", "200–300 m", "Elsewhere"].map(name => {
    tab.type("Chosen stretch", name)
    tab.attribute(css(".tunnel"), "transform") else ""
  })
}

test "typing or dragging the heading turns just the chosen stretch" {
  tab = open_drive(
    two_faces + face("?", [(1, "100/40")]),
    [(100, 200, 148), (200, 300, 238)],
    heading: 328,
  )
  tab.resize(1366, 1100)
  tab.type("Chosen stretch", "200–300 m")
  pull_tunnel(tab)
  tab.pointer_up()
  expect headings(tab) == ["rotate(148)", "rotate(225)", "rotate(328)"]

  tab.type("Chosen stretch", "100–200 m")
  tab.type(heading, "10")
  tab.press("enter")
  expect headings(tab) == ["rotate(10)", "rotate(225)", "rotate(328)"]
  expect tab.value(heading) == "328.00"

  tab.type(heading, "20")
  tab.press("enter")
  expect headings(tab) == ["rotate(10)", "rotate(225)", "rotate(20)"]
}
