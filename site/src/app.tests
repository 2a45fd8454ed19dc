import test_tabs { css, open_tab }
import ./helpers { open_with, two_families }

with test_tabs

test "the page fits a phone, a tablet and a small laptop" {
  tab = open_tab("/")
  tab.resize(each(360, 768, 1090), 800)
  expect tab.count(css("article")) == 4 and not tab.overflows_horizontally(css("html"))
}

test "nothing that's clicked or typed at random breaks the page" {
  set_time_limit(120s)
  tab = if each(true, false) { open_tab("/") } else { open_with(two_families + "\n100/60W\nmud") }
  tab.run_random_steps(80)
}

test "a damaged save is reported, and isn't passed off as the person's survey" {
  tab = open_tab("/")
  expect tab.count(css("main > .alert")) == 0
  tab.store(:unsent, "survey", `{"heading": 999}`)
  tab.reload()
  expect tab.has_text(css("main > .alert"), "couldn't be read") and tab.is_visible("Example data")
}
