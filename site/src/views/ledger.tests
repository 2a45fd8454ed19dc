import test_tabs { BrowserTab, css, open_tab }
import ../helpers { results }

with test_tabs

fn open_blank() -> BrowserTab {
  tab = open_tab("/")
  tab.click("Start your own survey")
  tab.click("Dip direction / dip")
  tab
}

// Types at the caret, whereas `type` replaces all that's there.
fn type_on(tab: BrowserTab, keys: Str) {
  for key in keys.chars {
    tab.press(match key {
      '\n' => "enter"
      ' ' => "space"
      else => "{key}"
    })
  }
}

const pasted = "135/60\n140/58\n130/62\n135/60 NW\n"

test "in the readings, the keys take a decision back and bring it again, and add nothing" {
  tab = open_blank()
  tab.paste("Readings", pasted)
  type_on(tab, "150/40\n")
  tab.click("Dips SE, 135/60: Notebook 1, line 4")
  decided = tab.value("Readings")
  tab.click("Readings")

  tab.press("ctrl+z")
  expect tab.value("Readings") == pasted + "150/40\n" and results(tab)[3] == "held for review"
  tab.press("ctrl+shift+z")
  expect tab.value("Readings") == decided and results(tab)[3] == "135/60"

  for _ in 0..8 { tab.press("ctrl+z") }
  expect tab.value("Readings") == ""
  tab.press("ctrl+shift+z")
  expect tab.value("Readings") == pasted
  tab.reload()
  expect tab.value("Readings") == pasted and results(tab).size == 4
}

test "undoing more than was typed doesn't repeat any of it" {
  tab = open_blank()
  tab.type("Readings", "135/60 NW")
  tab.click("Dips SE, 135/60: Notebook 1, line 1")
  tab.click("Readings")
  for _ in 0..4 { tab.press("ctrl+z") }
  tab.press("ctrl+shift+z")
  expect tab.value("Readings") == "135/60 NW"
}
