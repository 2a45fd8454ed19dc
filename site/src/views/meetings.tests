import test_tabs { css }
import ../helpers {
  open_drive, open_with, repeated, three_faces, three_stretches, two_faces, two_families,
}

with test_tabs

test "each card has its family's figures, which follow the heading" {
  tab = open_with(two_families, least_size: 3)
  expect tab.texts(css("article .average")) == ["100/60", "010/90"]
  expect tab.texts(css("article h3 small")) == ["± 7.1° · 4 readings", "± 1.6° · 3 readings"]
  expect tab.texts(css("article strong")) == ["60.0°", "0.0°"]
  expect tab.texts(css("article footer small")) == ["Driven with the dip", "Runs along the tunnel"]
  expect tab.texts(css("article .badge")) == ["Very favorable", "Very unfavorable"]

  // The sines are now sin 60° × cos 30°, and cos 60°.
  tab.type("Tunnel heading, °", "250")
  tab.press("enter")
  expect tab.texts(css("article strong")) == ["48.6°", "30.0°"]
  expect tab.texts(css("article footer small"))[0] == "Driven against the dip"
  expect tab.texts(css("article .badge")) == ["Fair", "Very unfavorable"]
}

test "a plane that's square to the drive is drawn as the tunnel's own outline" {
  tab = open_with("100/90\n100/90\n280/90", least_size: 3)
  drawn = (tab.attribute(css(".slice.middle"), "points") else "").split(' ').list()
  expect points_text(cutaway.ring(0.0)).split(' ').all(corner => drawn.has(corner))
}

test "pointing at a card picks its family out on the plot" {
  tab = open_with(two_families, least_size: 3)
  tab.hover(css("article.color-2"))
  expect tab.count(css(".dimmed .pole")) == 4
  tab.hover(css("h1"))
  expect tab.count(css(".dimmed")) == 0
}

test "with no families, the page says what one takes" {
  expect open_with("100/60", least_size: 3)
    .is_visible("There are no families yet. One takes 3 readings within 20° of their average.")
}

test "the cards and the plot show the chosen stretch at its own heading, and say which it is" {
  tab = open_drive(two_faces, [(100, 200, 148), (200, 300, 238)])
  expect tab.texts(css(".labels > *")) == ["10 readings", "10 in F1"]
    and tab.count(css(".column")) == 2
  expect tab.texts(css(".chosen-name")) == ["100–200 m", "100–200 m"]
  expect tab.texts(css("article h3 > *")) == ["F1", "148/60", "± 0.0° · 5 readings"]
  expect tab.texts(css("article strong, article .badge")) == ["60.0°", "Very favorable"]

  tab.type("Chosen stretch", "200–300 m")
  expect tab.texts(css(".chosen-name")) == ["200–300 m", "200–300 m"]
    and tab.count(css(".pole")) == 5
  expect tab.texts(css("article h3 > *")) == ["F1", "148/60", "± 0.0° · 5 readings"]
  expect tab.texts(css("article strong, article .badge")) == ["0.0°", "Very unfavorable"]
}

test "a card has its name's color, and picks it out, whatever its number" {
  tab = open_drive(three_faces, three_stretches)
  tab.type("Chosen stretch", "200–300 m")
  expect tab.texts(css("article .tag")) == ["F4", "F1"]
  tab.hover(css("article.color-4"))
  expect tab.count(css(".dimmed.color-1 .pole")) == 5 and tab.count(css(".dimmed.color-4")) == 0
}

test "the ninth family has the first one's color, and no other does" {
  readings: List<(Size, Str)> = [
    (13, "000/00"), (12, "000/40"), (11, "090/40"), (10, "180/40"), (9, "270/40"), (8, "000/80"),
    (7, "045/80"), (6, "090/80"), (5, "135/80"),
  ]

  tab = open_with(repeated(readings))
  expect tab.texts(css("article .tag")) == List.filled_by(9, at => "F{at + 1}")
  expect tab.texts(css("article .average")) == readings.map(((_, line)) => Text(line))
  expect tab.texts(css("article.color-1 .tag.color-1")) == ["F1", "F9"]
  for number in 2..=8 {
    expect tab.texts(css("article.color-{number} .tag")) == ["F{number}"]
  }
}
