// What going back gives, from the last of these texts, which all came in one burst.
fn steps_back(texts: [Str]) -> List<Text> {
  var history = TextHistory()
  for at in 1..texts.size { history.record(texts[at - 1], texts[at], true) }
  var text = Text(texts[texts.size - 1]), seen = List<Text>()
  while history.step(:back, edit text) { seen.push(text) }
  seen
}

test "typing and its corrections are one step, and a paste is another" {
  expect steps_back(["", "1", "13", "1", "14", "14°"]) == [""]
  expect steps_back(["", "1", "135/60", "135/60\n", "135/60\n1"]) == ["135/60", "1", ""]
}

test "typing over a selection begins a step" {
  expect steps_back(["10", "100", "2", "20"]) == ["100", "10"]
}

test "the caret goes to the end of what changed" {
  expect up_to_change("1° NW [dips SE]\n2", "1° NW\n2") == "1° NW"
  expect up_to_change("1° NW\n2", "1° NW [dips SE]\n2") == "1° NW [dips SE]"
  expect up_to_change("1/2\n135/60\n130/60", "1/2\n130/60") == "1/2\n"
  expect up_to_change("é\n", "è\n") == "è" and up_to_change("1", "") == ""
}
