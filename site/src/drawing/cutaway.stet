// A length of tunnel in three dimensions, and the slices that a family's planes cut from it. Here x
// is to the right of the drive, y is ahead and z is up. The roof's radius is 1.
import vectors { vec2, vec3 }
import ../rules/angles { Azimuth, as_float }
import ../rules/plane { Plane }
import ../rules/sphere { Vector, level_line, pole_of }
import ./points { Point }

const half_length = 2.5
const floor_level = -0.9
const roof_strips = 18

// The eye is above the tunnel, behind it and to its right. These are in degrees.
const eye_turn = 50.0
const eye_height = 20.0
const pixels_per_radius = 50.0

// A strip of the lining. It faces outward along `normal`.
data Wall { corners: List<Vector>, normal: Vector }

// A strip as it's drawn. `shade` goes from 0 for the brightest to 1.
pub data Strip { outline: List<Point>, shade: F64 }

// Three parallel slices, with the farthest first.
pub fn slices(plane: Plane, heading: Azimuth) -> List<List<Point>> {
  pole = in_tunnel_terms(pole_of(plane), heading)
  normal = if pole.dot(toward_eye()) < 0.0 { -pole } else { pole }
  spacing = 0.55 * (normal.xz().length() + half_length * normal.y.abs())
  [-spacing, 0.0, spacing].map(offset => slice(normal, offset).map(on_screen))
}

// The floor and the far wall, which are seen through the near one.
pub fn far_strips() -> List<Strip> {
  light = vec3(-0.3, 0.0, -0.95)
  walls().filter(wall => wall.normal.dot(toward_eye()) < 0.0).map(wall => Strip {
    outline: wall.corners.map(on_screen),
    shade: (1.0 - wall.normal.dot(light)) / 2.0,
  })
}

// The tunnel's outline at a place along it, from -1 at the open end to 1 at the face.
pub fn ring(along: F64) -> List<Point> { profile(along * half_length).map(on_screen) }

// The lines along the tunnel that show its shape: the near foot of the wall, and the roof's
// skyline.
pub fn edges() -> List<List<Point>> {
  skyline =
    walls().last_where(wall => wall.normal.dot(toward_eye()) > 0.0) else panic("the eye is outside")
  [walls()[0].corners[..2].map(on_screen), skyline.corners[2..].map(on_screen)]
}

// An arrow on the ground beside the tunnel, which points the way that it's driven.
pub fn drive_arrow() -> List<Point> {
  outline = [
    (-0.05, -0.9), (-0.05, 1.0), (-0.2, 1.0), (0.0, 1.6), (0.2, 1.0), (0.05, 1.0), (0.05, -0.9),
  ]
  outline.map(((x, y)) => on_screen(vec3(1.55 + x, y, floor_level)))
}

fn in_tunnel_terms(line: Vector, heading: Azimuth) -> Vector {
  vec3(
    line.dot(level_line(as_float(heading) + 90.0)),
    line.dot(level_line(as_float(heading))),
    line.z,
  )
}

fn toward_eye() -> Vector {
  height = eye_height.to_radians()
  level_line(180.0 - eye_turn) * height.cos() + vec3(0.0, 0.0, height.sin())
}

fn on_screen(point: Vector) -> Point {
  right = level_line(90.0 - eye_turn)
  vec2(point.dot(right), -point.dot(toward_eye().cross(right))) * pixels_per_radius
}

// The corners of the horseshoe, from the foot of the right wall over to that of the left.
fn profile(y: F64) -> List<Vector> {
  roof = List.filled_by(roof_strips + 1, step => {
    angle = (180.0 * F64(step) / F64(roof_strips)).to_radians()
    vec3(angle.cos(), y, angle.sin())
  })

  [vec3(1.0, y, floor_level)] + roof + [vec3(-1.0, y, floor_level)]
}

fn walls() -> List<Wall> {
  (near, far) = (profile(-half_length), profile(half_length))
  List.filled_by(near.size, at => {
    next = (at + 1) % near.size
    normal = (far[at] - near[at]).cross(near[next] - near[at]).normalize_or_zero()
    Wall { corners: [near[at], far[at], far[next], near[next]], normal }
  })
}

// Starts with a sheet that's far larger than the tunnel, and trims it by each wall and both ends.
fn slice(normal: Vector, offset: F64) -> List<Vector> {
  across = (normal.unit_perpendicular() else panic("a pole has a length")) * 10.0
  (middle, along) = (normal * offset, normal.cross(across))
  var sheet: List<Vector> = [middle + across, middle + along, middle - across, middle - along]
  for wall in walls() {
    sheet = trimmed(sheet, wall.normal, wall.normal.dot(wall.corners[0]))
  }

  for end in [-1.0, 1.0] { sheet = trimmed(sheet, vec3(0.0, end, 0.0), half_length) }
  sheet
}

// The part of a convex polygon that's no further than `limit` along `normal`.
fn trimmed(polygon: [Vector], normal: Vector, limit: F64) -> List<Vector> {
  var kept = List<Vector>()
  for at, corner in polygon {
    next = polygon[(at + 1) % polygon.size]
    (here, there) = (corner.dot(normal) - limit, next.dot(normal) - limit)
    if here <= 0.0 { kept.push(corner) }
    if (here <= 0.0) != (there <= 0.0) { kept.push(corner.mix(next, here / (here - there))) }
  }

  kept
}
