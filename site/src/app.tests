import test_tabs { css, open_tab }
import ./helpers { open_blank, open_drive, open_with, results, table_row, two_families }

with test_tabs

test "the README's example goes from two crews' lines to the table of families" {
  tab = open_blank()
  tab.type("Tunnel heading, °", "105")
  tab.press("enter")
  tab.type("Declination, °E", "2")
  tab.press("enter")
  tab.paste("Readings", "133/50\n133/60\n133/70\n043/88\n223/88\n043/90")
  tab.click("New notebook")
  tab.paste("Readings", "N45E 55SE\nN45E 60SE\nS45W 60SE\nN45W 86NE\nN45W 86SW\nN45E 65")
  tab.click("Strike / dip and side")
  expect results(tab)[5] == "held for review"
  expect table_row(tab, "families", 1).starts_with("F1 |  | 6 | 135.0° | 59.2° |")

  tab.click("Dips SE, 135/65: Notebook 2, line 6")
  expect [1, 2].map(row => table_row(tab, "families", row)) == [
    "F1 |  | 7 | 135.0° | 60.0° | 045.0° | ± 6.0° | 158 | 48.6° | 60.0° | Driven with the dip | Very favorable",
    "F2 |  | 5 | 045.0° | 90.0° | 315.0° | ± 2.8° | 657 | 30.0° | 30.0° | Runs along the tunnel | Very unfavorable",
  ]
}

test "the page fits a phone, a tablet and a small laptop" {
  tab = open_tab("/")
  tab.resize(each(360, 768, 1090), 800)
  expect tab.count(css("article")) == 4 and not tab.overflows_horizontally(css("html"))
}

test "nothing that's clicked or typed at random breaks the page" {
  set_time_limit(120s)
  tab = if each(true, false) {
    open_tab("/")
  } else {
    open_with(two_families + "\n100/60W\nmud", least_size: 3)
  }

  tab.run_random_steps(80)
}

test "a damaged save is reported, and isn't passed off as the person's survey" {
  tab = open_tab("/")
  expect tab.count(css("main > .alert")) == 0
  tab.store(:unsent, "survey", `{"heading": 999}`)
  tab.reload()
  expect tab.has_text(css("main > .alert"), "couldn't be read") and tab.is_visible("Example data")
}

type Press = click | double_click | enter_twice

// What's saved after a button is pressed, with the second stretch and the first notebook chosen.
fn saved_after(press: Press, button: Str) -> Text? {
  tab = open_drive("280/62E\n280/63E\n100/95\n100/96", [(0, 10, 0), (10, 20, 0), (20, 30, 0)])
  tab.click("New notebook")
  tab.click("Crew")
  tab.type("Chosen stretch", "10–20 m")
  match press {
    :click => tab.click(button)
    :double_click => tab.double_click(button)
    :enter_twice => {
      tab.press_in(button, "enter")
      tab.press("enter")
    }
  }

  saved = tab.stored(:unsent, "survey")
  tab.close()
  saved
}

test "no button that takes something away takes a second thing when it's pressed twice" {
  set_time_limit(120s)
  button = each(
    "Remove this stretch",
    "Remove Crew",
    "Leave out Crew, line 3",
    "Dips W, 280/62: Crew, line 1",
  )
  once = saved_after(:click, button)
  expect saved_after(each(Press.double_click, Press.enter_twice), button) == once
}
