test "one plane in five conventions" {
  expected = Meaning.one(Plane(135, 60))
  expect interpret(Reading { bearing: 135, dip: 60 }, :direction_dip) == expected
  expect interpret(Reading { bearing: 135, dip: 60 }, :dip_direction) == expected
  expect interpret(Reading { bearing: 45, dip: 60 }, :right_hand) == expected
  expect interpret(Reading { bearing: 225, dip: 60 }, :left_hand) == expected
  expect interpret(Reading { bearing: 225, dip: 60, letters: :south }, :lettered) == expected
}

test "each kind of doubt is named" {
  bare = Reading { bearing: 45, dip: 60 }
  expect interpret(bare, :lettered) == :two(:no_side, 135, 315)
  expect interpret(Reading { ..bare, letters: :north_east }, :lettered)
    == :two(:side_along_strike, 135, 315)
  expect interpret(Reading { ..bare, letters: :north_west }, :right_hand)
    == :two(:side_contradicts_numbers, 135, 315)
  expect interpret(Reading { ..bare, letters: :south_west }, :direction_dip)
    == :two(:side_contradicts_numbers, 45, 225)
}

test "a strike in a notebook of dip directions is offered both ways, even if it's upright" {
  reading = Reading { bearing: 45, dip: each(60, 90), letters: :south_east }
  expect interpret(reading, :direction_dip) == :two(:side_contradicts_numbers, 45, 135)
}

test "an upright or a flat strike needs no side" {
  expect interpret(Reading { bearing: 45, dip: 90 }, :lettered) == :one(Plane(315, 90))
  expect interpret(Reading { bearing: 45, dip: 0 }, :lettered) == :one(Plane(0, 0))
}

test "a decision that lies along the strike settles nothing" {
  reading = Reading { bearing: 0, dip: 60, decision: :north }
  expect interpret(reading, :lettered) == :two(:side_along_strike, 90, 270)
}
