// The circular plot, which is an equal-area (Schmidt) net of the lower hemisphere. Its middle is at
// (0, 0), and north is up.
import vectors { vec2, vec3 }
import ../rules/angles { Azimuth, Degrees, as_float }
import ../rules/plane { Plane }
import ../rules/sphere { Vector, level_line, pole_of }
import ./points { Point }

pub const radius = 200.0

// The drawing reaches this far from its middle, which leaves room round the rim.
pub const extent = 242.0

// Where a line that points down meets the plot. One that points up is put on the rim.
fn project(line: Vector) -> Point {
  flat = vec2(line.x, -line.y)
  if line.z > 0.0 {
    flat.normalize_or_zero() * radius
  } else {
    flat * (radius / (1.0 - line.z).sqrt())
  }
}

pub fn pole_point(plane: Plane) -> Point { project(pole_of(plane)) }

// The point that's this far from the middle, toward a bearing.
pub fn toward(bearing: F64, distance: F64) -> Point {
  vec2(level_line(bearing).x, -level_line(bearing).y) * distance
}

// The bearing of a point from the middle, to a whole degree.
pub fn bearing_of(point: Point) -> Azimuth {
  whole = point.x.atan2(-point.y).to_degrees().round().to_int_clamped(-180, 180)
  Degrees.units(100 * whole.floor_mod(360))
}

// The curve in which the plane itself cuts the hemisphere.
pub fn great_circle(plane: Plane) -> List<Point> {
  strike = level_line(as_float(plane.strike()))
  arc(
    vec3(0.0, 0.0, 0.0),
    strike,
    pole_of(plane).cross(strike),
    if plane.dip == 0 { 360 } else { 180 },
  )
}

// The outline of all the poles within `degrees` of a plane's. A cone that runs off the rim comes
// back in on the far side, so it has two parts.
pub fn cone_outlines(plane: Plane, degrees: Int) -> List<List<Point>> {
  pole = pole_of(plane)
  ends: List<Vector> = if as_float(plane.dip) + F64(degrees) > 90.0 {
    [pole, -pole]
  } else {
    [pole]
  }

  ends.map(end => small_circle(end, level_line(as_float(plane.strike())), degrees, 360))
}

// The net's own lines, every ten degrees.
pub fn grid_lines() -> List<List<Point>> {
  var lines = List<List<Point>>()
  for dip in 10..=90 by 10 {
    lines.push(great_circle(Plane(90, Degrees.units(100 * dip))))
    if dip < 90 {
      lines.push(great_circle(Plane(270, Degrees.units(100 * dip))))
    }
  }

  for degrees in 10..180 by 10 {
    lines.push(small_circle(level_line(0.0), level_line(90.0), degrees, 180))
  }

  lines
}

// `across` is at right angles to `axis`, and points to where the circle starts.
fn small_circle(axis: Vector, across: Vector, degrees: Int, sweep: Int) -> List<Point> {
  angle = F64(degrees).to_radians()
  arc(axis * angle.cos(), across * angle.sin(), axis.cross(across) * angle.sin(), sweep)
}

fn arc(center: Vector, start: Vector, quarter: Vector, sweep: Int) -> List<Point> {
  List.filled_by(sweep / 4 + 1, step => {
    angle = F64(4 * step).to_radians()
    project(center + start * angle.cos() + quarter * angle.sin())
  })
}
