import test_tabs { css, open_tab }
import ../helpers { open_blank, open_with, results, two_families }

with test_tabs

test "each line's plane and family are shown beside it" {
  tab = open_with(two_families + "\n\n100/60W\n100/95", least_size: 3)
  expect results(tab) == [
    "100/50", "100/60", "100/70", "100/60", "010/88", "190/88", "010/90", "270/20",
    "held for review", "can't be read",
  ]
  expect tab.texts(css(".results .tag")) == ["F1", "F1", "F1", "F1", "F2", "F2", "F2", "–"]
}

test "a later notebook's lines are shown with their own families" {
  tab = open_with(two_families, least_size: 3)
  tab.click("New notebook")
  tab.paste("Readings", "# Face 2\n010/89\n\n300/45\n100/61")
  tab.click("Dip direction / dip")
  expect tab.texts(css(".results .tag")) == ["F2", "–", "F1"]
}

test "pasted readings wait until their convention is declared" {
  tab = open_with("")
  tab.click("New notebook")
  expect tab.is_focused("Readings")
  tab.paste("Readings", "045/60")
  expect results(tab) == ["waiting"] and tab.count(css(".pole")) == 0

  tab.click("Strike / dip, to the right")
  expect results(tab) == ["135/60"] and tab.count(css(".pole")) == 1
  tab.click("Strike / dip, to the left")
  expect results(tab) == ["315/60"]
}

test "the declination and the unit change one notebook, and last through a reload" {
  tab = open_with("100/50")
  tab.click("New notebook")
  tab.type("Readings", "400/50")
  tab.click("Dip direction / dip")
  tab.type("Unit", "gon")
  tab.type("Declination, °E", "-2.5")
  tab.press("enter")
  expect results(tab) == ["357.5/45"]

  tab.reload()
  expect results(tab) == ["100/50"]
  tab.click("Notebook 2")
  expect results(tab) == ["357.5/45"] and tab.value("Readings") == "400/50"
}

test "a declination that makes no sense isn't used" {
  tab = open_with("100/50")
  tab.type("Declination, °E", each("181", "east", ""))
  tab.press("enter")
  expect results(tab) == ["100/50"]
}

test "the page asks what O means only when it has to" {
  tab = open_with("090/50")
  expect not tab.is_visible("The letter O means")
  tab.type("Readings", "090/50 O")
  expect results(tab) == ["can't be read"] and tab.is_visible("The letter O means")
  tab.type("The letter O means", "east")
  expect results(tab) == ["090/50"]
  tab.type("The letter O means", "west")
  expect results(tab) == ["held for review"]
}

test "a notebook is renamed, and then the last one is removed" {
  tab = open_with("100/50")
  tab.type("Notebook's name", "North portal")
  expect tab.texts(css("#notebook [role=tab]")) == ["North portal"]
  tab.click("Remove North portal")
  expect tab.count(css(".pole")) == 0 and not tab.is_visible("Readings")
  tab.click("New notebook")
  expect tab.value("Readings") == ""
}

test "a name is shown without the spaces round it, and a blank one as the notebook's number" {
  tab = open_blank()
  tab.paste("Readings", "135/60 NW")
  for (name, title) in [("  ", "Notebook 1"), (" North ", "North")] {
    tab.type("Notebook's name", name)
    expect tab.texts(css("#notebook [role=tab]")) == [title]
    expect tab.texts(css("#review .link")) == ["{title}, line 1"]
  }
}

test "two tabs edit the same survey" {
  first = open_with("100/50")
  second = open_tab("/")
  first.type("Readings", "200/40")
  second.type("Notebook's name", "Shared")
  expect second.value("Readings") == "200/40" and first.value("Notebook's name") == "Shared"
}

test "the last of many results is still level with its line" {
  tab = open_with("100/50\n".repeat(99) + "100/60")
  field = tab.bounding_box("Readings")
  last = tab.bounding_box(css(".results li[value='100']"))
  expect (field.y + field.height - last.y - last.height).is_near(8.0, 1.0)
}
