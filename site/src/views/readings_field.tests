import random
import test_tabs { BrowserTab, css, open_tab, wait }
import ../helpers { open_blank, open_with, results }

with test_tabs

// Types at the caret, whereas `type` replaces all that's there.
fn type_on(tab: BrowserTab, keys: Str) {
  for key in keys.chars {
    tab.press(match key {
      '\n' => "enter"
      ' ' => "space"
      else => "{key}"
    })
  }
}

const pasted = "135/60\n140/58\n130/62\n135/60 NW\n"

test "in the readings, the keys take a decision back and bring it again, and add nothing" {
  tab = open_blank()
  tab.paste("Readings", pasted)
  type_on(tab, "150/40\n")
  tab.click("Dips SE, 135/60: Notebook 1, line 4")
  decided = tab.value("Readings")
  tab.click("Readings")

  tab.press("ctrl+z")
  expect tab.value("Readings") == pasted + "150/40\n" and results(tab)[3] == "held for review"
  tab.press("ctrl+shift+z")
  expect tab.value("Readings") == decided and results(tab)[3] == "135/60"

  for _ in 0..8 { tab.press("ctrl+z") }
  expect tab.value("Readings") == ""
  tab.press("ctrl+shift+z")
  expect tab.value("Readings") == pasted
  tab.reload()
  expect tab.value("Readings") == pasted and results(tab).size == 4
}

test "undoing more than was typed doesn't repeat any of it" {
  tab = open_blank()
  tab.type("Readings", "135/60 NW")
  tab.click("Dips SE, 135/60: Notebook 1, line 1")
  tab.click("Readings")
  for _ in 0..4 { tab.press("ctrl+z") }
  tab.press("ctrl+shift+z")
  expect tab.value("Readings") == "135/60 NW"
}

test "after any button that rewrites a line, the first Ctrl+Z takes that back" {
  (line, button) = each(
    ("280/62E", "Dips W, 280/62: Crew, line 2"),
    ("100/95", "Leave out Crew, line 2"),
    ("045/60 [dips SE]", "Remove the decision: Crew, line 2"),
    ("100/60", "Undo"),
  )
  tab = open_with("100/50\n")
  tab.press_in("Readings", "ctrl+end")
  type_on(tab, line)
  tab.click(button)
  rewritten = tab.value("Readings")
  tab.press_in("Readings", "ctrl+z")
  expect tab.value("Readings") == "100/50\n{line}" and tab.value("Readings") != rewritten
  tab.press(each("ctrl+shift+z", "ctrl+y"))
  expect tab.value("Readings") == rewritten
}

// A browser keeps one list of steps for all of a page's fields, so the keys are tried in others
// too.
test "whatever is done, undo and redo only give a text that the notebook has had" {
  set_time_limit(120s)
  var rng = random.new(each(0..4))
  tab = open_with("")
  var had: List<Text> = [""]
  for _ in 0..25 {
    match rng.below(5) {
      0 => tab.paste("Readings", "280/62E\n100/95\n")
      1 => for key in "10/5\n".chars {
        tab.focus("Readings")
        type_on(tab, "{key}")
        had.push(tab.value("Readings"))
      }
      2 => {
        button = css("#review li:first-child .choices button:first-child")
        wait(1s)
        if tab.count(button) == 1 { tab.click(button) }
      }
      else => {
        field = ["Readings", "Readings", "Notebook's name", "Tunnel heading, °"][rng.below(4)]
        for _ in 0..1 + rng.below(6) {
          tab.press_in(field, ["ctrl+z", "ctrl+z", "ctrl+shift+z", "ctrl+y"][rng.below(4)])
          expect had.has(tab.value("Readings"))
        }
      }
    }

    had.push(tab.value("Readings"))
  }
}

test "the keys undo and redo typing, a burst at a time, and leave the caret at the change" {
  tab = open_with("100/50\n100/70")
  tab.press_in("Readings", "ctrl+home")
  type_on(tab, "1/2\n")
  wait(3s)
  type_on(tab, "3/4\n")
  tab.press("ctrl+z")
  expect tab.value("Readings") == "1/2\n100/50\n100/70"
  tab.press("ctrl+z")
  tab.press("ctrl+shift+z")
  type_on(tab, "5/6\n")
  tab.press("ctrl+shift+z")
  expect tab.value("Readings") == "1/2\n5/6\n100/50\n100/70"
}

test "the keys bring the line that they change into view" {
  tab = open_with("280/62E\n" + "100/50\n".repeat(100))
  tab.click("Dips W, 280/62: Crew, line 1")
  tab.press_in("Readings", "ctrl+end")
  expect tab.bounding_box(css("#line-1")).y < 0.0
  tab.press("ctrl+z")
  wait(1s)
  expect 0.0 <= tab.bounding_box(css("#line-1")).y < 800.0
}

test "in the readings, the keys undo nothing but that notebook's text" {
  tab = open_with("280/62E")
  tab.click("New notebook")
  tab.type("Readings", "100/50")
  tab.click("Dips W, 280/62: Crew, line 1")
  tab.click("Add a stretch")
  tab.type("From", "0")
  tab.type("To", "10")
  tab.click("Save")
  for _ in 0..5 { tab.press_in("Readings", "ctrl+z") }
  expect tab.value("Readings") == "" and tab.texts(css("#stretches option"))[0] == "0–10 m"

  tab.click("Crew")
  expect tab.value("Readings") == "280/62E [dips W]"
  tab.press_in("Readings", "ctrl+z")
  expect tab.value("Readings") == "280/62E"
}

test "a notebook doesn't get the texts of an earlier one that had its id" {
  tab = open_with("")
  tab.type("Readings", "100/50")
  tab.type("Readings", "")
  tab.click("New survey")
  tab.press_in("Readings", "ctrl+z")
  expect tab.value("Readings") == ""

  // Undo goes back to the old survey, whose notebook never had this.
  tab.type("Readings", "200/40")
  tab.click("Undo")
  tab.click("Undo")
  tab.press_in("Readings", "ctrl+z")
  expect tab.value("Readings") == "" and tab.value("Notebook's name") == "Crew"

  // Undoing a new notebook frees its id too.
  tab.click("New notebook")
  tab.type("Readings", "300/30")
  tab.click("Undo")
  tab.click("Undo")
  tab.click("New notebook")
  tab.press("ctrl+z")
  expect tab.value("Readings") == ""
}

// Starting over on a blank survey changes nothing, so it leaves the step to redo.
test "a notebook that Redo brings back doesn't get the text of a survey that was started since" {
  tab = open_tab("/")
  example = tab.value("Readings")
  for button in ["Start your own survey", "Load the example", "Undo", "New survey", "Redo"] {
    tab.click(button)
    wait(1s)
  }

  expect tab.value("Readings") == example
  tab.press_in("Readings", "ctrl+z")
  expect tab.value("Readings") == example
}

test "the keys can't erase another tab's work" {
  first = open_with("100/50")
  first.type("Readings", "100/60")
  open_tab("/").type("Readings", "100/70")
  first.press_in("Readings", "ctrl+z")
  expect first.value("Readings") == "100/70"
}
