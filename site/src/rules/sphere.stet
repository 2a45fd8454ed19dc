// Planes and lines as unit vectors, with x to the east, y to the north and z up.
import vectors { Vec3, vec3 }
import ./angles { Dip, as_float, azimuth_near, to_tenth }
import ./plane { Plane }

pub type Vector = Vec3<F64>

// The level line that points this many degrees clockwise from north.
pub fn level_line(azimuth: F64) -> Vector {
  vec3(azimuth.to_radians().sin(), azimuth.to_radians().cos(), 0.0)
}

// A plane's pole is the line at right angles to it. This gives the end that points down.
pub fn pole_of(plane: Plane) -> Vector {
  dip = as_float(plane.dip).to_radians()
  level_line(as_float(plane.direction)) * -dip.sin() + vec3(0.0, 0.0, -dip.cos())
}

fn downward(line: Vector) -> Vector {
  if line.z > 0.0 { -line } else { line }
}

// The plane that has this pole, to a tenth of a degree.
pub fn plane_of(pole: Vector) -> Plane {
  down = downward(pole)
  dip = to_tenth(down.xy().length().atan2(down.z.abs()).to_degrees())
  Plane(azimuth_near((-down.x).atan2(-down.y).to_degrees()), Dip(dip))
}

// The cosine of the angle between two lines. A line has no front or back, and that is what lets
// steep planes that lean opposite ways be close, though their poles are on opposite rims of the
// plot.
pub fn closeness(a: Vector, b: Vector) -> F64 { a.dot(b).abs() }

// From 0 to 90 degrees.
pub fn angle_between(a: Vector, b: Vector) -> F64 {
  a.cross(b).length().atan2(closeness(a, b)).to_degrees()
}

// Adds up lines, each by the end that's on the same side as `toward`.
pub fn resultant(lines: [Vector], toward: Vector) -> Vector {
  var sum = Vector.zero()
  for line in lines {
    sum = if line.dot(toward) < 0.0 { sum - line } else { sum + line }
  }

  sum
}

pub fn average(poles: [Vector], near: Vector) -> Vector {
  resultant(poles, near).normalize() else near
}

expect pole_of(Plane(90, 30)).x.is_near(-0.5, 1e-12)
expect angle_between(pole_of(Plane(90, 88)), pole_of(Plane(270, 87))).is_near(5.0, 1e-9)

test "a plane comes back from either end of its pole" (direction: u16, dip: u16) {
  plane = Plane(azimuth_near(F64(direction % 3600) / 10.0), Dip(to_tenth(F64(dip % 901) / 10.0)))
  expect plane_of(pole_of(plane)) == plane and plane_of(-pole_of(plane)) == plane
}

// The claims about families measure with these two functions, so here they're held to the textbook.
test "the angle between two planes follows the law of cosines" (a: Plane, b: Plane) {
  (dip_a, dip_b) = (as_float(a.dip).to_radians(), as_float(b.dip).to_radians())
  turn = (as_float(a.direction) - as_float(b.direction)).to_radians()
  cosine = (dip_a.cos() * dip_b.cos() + dip_a.sin() * dip_b.sin() * turn.cos()).abs()
  angle = angle_between(pole_of(a), pole_of(b))
  expect closeness(pole_of(a), pole_of(b)).is_near(cosine, 1e-12)
  expect 0.0 <= angle <= 90.0 and angle.to_radians().cos().is_near(cosine, 1e-12)
}
