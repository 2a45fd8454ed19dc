// The layout of the plot's panel.
import test_tabs { css, open_tab }

with test_tabs

test "on a phone, each slider can be read and moved" {
  tab = open_tab("/")
  tab.resize(320, 640)
  (name, largest) =
    each(("Family's reach", "40"), ("Smallest family", "30"), ("Smallest share", "25"))
  tab.focus(name)
  slider = tab.bounding_box(name)
  expect slider.x > 0.0 and slider.width > 200.0 and slider.x + slider.width < 320.0
  expect tab.bounding_boxes(css(".sliders span, .sliders strong, .sliders p"))
    .all(words => words.x > 0.0 and words.x + words.width < 320.0 and not words.overlaps(slider))

  tab.point_at(name, slider.width - 1.0, slider.height / 2.0)
  tab.pointer_down()
  tab.pointer_up()
  expect tab.value(name) == largest
}

test "the sliders stay in view with the plot in a low window" {
  tab = open_tab("/")
  tab.resize(each(1090, 1130, 1200, 1366), 680)
  tab.scroll_by(css("html"), 0.0, 500.0)
  plot = tab.bounding_box(css(".plot"))
  expect plot.y > 0.0 and plot.y + plot.height < 680.0
}
