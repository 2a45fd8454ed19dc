import test_tabs { css, open_tab }
import ../rules/chainage { read_mark }
import ../rules/notebook { Notebook }
import ../rules/plane { Plane }

test "every sample in the guide is the plane that it says" {
  convention = each(Convention.all)
  for text in other_samples(convention) + [Text(convention_sample(convention))] {
    expect Notebook { id: 1, name: "", text, convention }.entries()[0].plane() == Plane(135, 60)
  }
}

test "every mark in the guide is one chainage" {
  expect read_mark(each(mark_samples)) == some(:at(1244.5))
}

test "the guide gives the dip from which a family is upright" with test_tabs {
  tab = open_tab("/")
  tab.click("Guide")
  expect tab.has_text(css(".guide"), "an average dip of 85° or more is upright")
}

test "the guide warns of a high share" with test_tabs {
  tab = open_tab("/")
  tab.click("Guide")
  expect tab.has_text(css(".guide"), "A high share can hide a real family that was seldom measured")
}

test "the guide warns that neighbors may be taken for one family" with test_tabs {
  tab = open_tab("/")
  tab.click("Guide")
  expect tab.has_text(
    css(".guide"),
    "may come out as one family, and the other set then has no rating",
  )
}

test "the guide opens and closes" with test_tabs {
  tab = open_tab("/")
  tab.click("Guide")
  expect tab.is_visible("How it works")
  tab.click("Close")
  expect not tab.is_visible("How it works")
}
