const first = Stretch { id: 1, from: 100, to: 200, heading: 148 }
const second = Stretch { id: 2, from: 200, to: 300, heading: 238 }

fn both() -> Stretches {
  var stretches = Stretches()
  stretches.put(second)
  stretches.put(first)
  stretches
}

test "stretches are in order of chainage, whatever order they were added or moved in" {
  var stretches = both()
  expect stretches.all == [first, second]
  stretches.put(Stretch { ..first, from: 400, to: 450.5 })
  expect stretches.all.map(stretch => stretch.label()) == ["200–300 m", "400–450.5 m"]
}

test "a stretch has its From, and not its To" {
  expect first.has(100) and first.has(199.99)
  expect not first.has(each(some(Chainage(99.99)), some(200), none))
}

test "an overlap, or a To that isn't beyond its From, is refused and changes nothing" {
  added = Stretch { ..first, id: both().unused_id() }
  (stretch, reason) = each(
    (Stretch { ..added, from: 150, to: 250 }, Refusal.overlaps(first)),
    (Stretch { ..added, from: 50, to: 400 }, Refusal.overlaps(first)),
    (Stretch { ..added, from: 250, to: 260 }, Refusal.overlaps(second)),
    (Stretch { ..added, from: 400, to: 400 }, Refusal.not_beyond),
    (Stretch { ..added, from: 500, to: 400 }, Refusal.not_beyond),
    (Stretch { ..first, to: 200.01 }, Refusal.overlaps(second)),
  )

  var stretches = both()
  stretches.put(stretch)
  expect both().refusal(stretch) == reason and stretches == both()
}

test "saved stretches read back, unless they overlap" {
  saved = json.encode(both())
  expect json.try_decode<Stretches>(saved) == both()
  expect json.try_decode<Stretches>(saved.replace("100", "250")) is none
  expect json.try_decode<Stretches>(saved.replace(`"to":200`, `"to":201`)) is none
}
