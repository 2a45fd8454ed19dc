fn is_at(point: Point, x: F64, y: F64) -> Bool { (point - vec2(x, y)).length() < 0.01 }

test "a pole lies opposite its plane's dip, and further out the steeper that is" {
  expect is_at(pole_point(Plane(0, 0)), 0.0, 0.0)
  expect is_at(pole_point(Plane(90, 90)), -200.0, 0.0)

  // On an equal-area net, the distance is the radius × √2 × sin(dip / 2).
  expect is_at(pole_point(Plane(180, 60)), 0.0, -141.42)
}

test "a great circle joins the ends of the strike, and bows toward the dip" {
  curve = great_circle(Plane(90, 30))
  expect is_at(curve[0], 0.0, -200.0) and is_at(curve[curve.size - 1], 0.0, 200.0)
  expect curve.all(point => -0.01 < point.x < 141.43) and curve.any(point => point.x > 141.0)
}

test "a steep family's cone shows on both rims" {
  expect cone_outlines(Plane(90, 70), 20).size == 1
  [near, far] = cone_outlines(Plane(90, 80), 20) else panic("there should be two parts")

  // They reach in to the poles of 090/60 and 270/80.
  expect (near.map(point => point.length()).min() else 0.0).is_near(141.42, 0.2)
  expect (far.map(point => point.length()).min() else 0.0).is_near(181.81, 0.2)
  expect near.all(point => point.x < 0.0) and far.all(point => point.x > 0.0)
}

test "a bearing comes back from its point" {
  bearing = each(0, 1, 90, 180, 181, 359)
  expect bearing_of(toward(F64(bearing), 50.0)).units == 100 * bearing
}
