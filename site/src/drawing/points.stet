// Points in an SVG drawing, where y runs down the screen.
import vectors { Vec2 }

pub type Point = Vec2<F64>

// The `points` of a polyline or a polygon.
pub fn points_text(points: [Point]) -> Text {
  points.map(point => "{point.x.round_to(1)},{point.y.round_to(1)}").join(" ")
}
