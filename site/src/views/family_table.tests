import test_tabs
import ../helpers { open_with, table_row, two_families }

with test_tabs

test "each family's average, scatter and angle to the tunnel" {
  tab = open_with(two_families)
  tab.type("Tunnel heading, °", "70")
  tab.press("enter")
  expect table_row(tab, "families", 1)
    == "F1 | 4 | 100.0° | 60.0° | 010.0° | ± 7.1° | 99 | 48.6° | 60.0° | Driven with the dip | Very favorable"

  // K is 2 / (2 - 2 cos 2°).
  expect table_row(tab, "families", 2)
    == "F2 | 3 | 010.0° | 90.0° | 280.0° | ± 1.6° | 1642 | 30.0° | 30.0° | Runs along the tunnel | Very unfavorable"
}

test "the table says when it's empty" {
  expect open_with("").is_visible("There are no families yet.")
}

test "a flat family has no strike" {
  expect table_row(open_with("010/0\n100/0\n250/0"), "families", 1)
    == "F1 | 3 | 000.0° | 0.0° |  | ± 0.0° |  | 0.0° |  | Nearly flat | Fair"
}
