import ../helpers { poles_at }
import ./plane { Plane }
import ./sphere { pole_of }

// Each has a spread of 5°, so ten readings need 22.5° between the averages, and twenty need 20°.
test "the fewer the readings, the further apart two crowds have to be" {
  (count, needed) = each((10, 22.5), (20, 20.0), (100, 18.0))
  first = poles_at([25.0, 35.0], copies: 100)
  expect are_two_crowds(first, poles_at([25.1 + needed, 35.1 + needed], copies: count / 2))
  expect not are_two_crowds(first, poles_at([24.9 + needed, 34.9 + needed], copies: count / 2))
}

test "nine readings aren't well measured, however tight" {
  expect are_two_crowds(poles_at([30.0], copies: 10), poles_at([60.0], copies: 10))
  expect not are_two_crowds(poles_at([30.0], copies: 10), poles_at([60.0], copies: 9))
}

test "the halves of an even band aren't two crowds, however many readings it has" {
  dips = List.filled_by(40, at => 20.0 + F64(at))
  copies = each(1, 10, 100)
  expect not are_two_crowds(
    poles_at(dips[..20], copies: copies),
    poles_at(dips[20..], copies: copies),
  )
}

test "scatter across the line between two crowds doesn't count against them" {
  (left, right) = (pole_of(Plane(115, 90)), pole_of(Plane(155, 90)))
  (near_left, near_right) = (pole_of(Plane(115, 68)), pole_of(Plane(155, 68)))
  expect are_two_crowds(
    List.filled(5, left) + List.filled(5, -right),
    List.filled(5, near_left) + List.filled(5, near_right),
  )
}
