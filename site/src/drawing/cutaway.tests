import ../rules/angles { Dip }

fn middle_slice(plane: Plane, heading: Azimuth) -> List<Vector> {
  slice(in_tunnel_terms(pole_of(plane), heading), 0.0)
}

test "a plane that's driven with its dip meets the roof first, and the floor further on" {
  corners = middle_slice(Plane(120, 45), 120)
  expect corners.all(corner => corner.z.is_near(-corner.y, 1e-9))
  expect corners.any(corner => corner.z.is_near(1.0, 1e-9))
  expect corners.any(corner => corner.z.is_near(floor_level, 1e-9))
}

test "a plane that dips to the right is lower at the right wall, along the whole tunnel" {
  corners = middle_slice(Plane(210, 45), 120)
  expect corners.all(corner => corner.z.is_near(-corner.x, 1e-9))
  expect corners.all(corner => corner.y.abs().is_near(half_length, 1e-9))
}

test "ahead is drawn up and to the right, and the tunnel's right is drawn nearer" {
  (ahead, right) = (on_screen(vec3(0.0, 1.0, 0.0)), on_screen(vec3(1.0, 0.0, 0.0)))
  expect ahead.x > 0.0 and ahead.y < 0.0 and right.x > 0.0 and right.y > 0.0
  expect on_screen(vec3(0.0, 0.0, 1.0)).y < 0.0
}

test "every slice shows, and stays in its frame" (direction: Azimuth, dip: Dip, heading: Azimuth) {
  for outline in slices(Plane(direction, dip), heading) {
    expect outline.size >= 3
    expect outline.all(point => point.x.abs() < 140.0 and point.y.abs() < 90.0)
  }
}
