// Angles and compass points. Angles are exact hundredths of a degree, so two notations for one
// plane come out equal, and not just close.
import ./hundredths { hundredths_text }

pub type Degrees = Decimal(2)

// A direction, clockwise from north.
pub type Azimuth = Degrees where 0 <= it < 360, "Enter from 0 to 359.99."

// A tilt, down from the horizontal.
pub type Dip = Degrees where 0 <= it <= 90

// A change of direction, which is clockwise if it's positive.
pub type Turn = Degrees where -180 <= it <= 180, "Enter from -180 to 180."

pub table Compass  | letters: Str | azimuth: Azimuth {
  north            | "N"          | 0
  north_north_east | "NNE"        | 22.5
  north_east       | "NE"         | 45
  east_north_east  | "ENE"        | 67.5
  east             | "E"          | 90
  east_south_east  | "ESE"        | 112.5
  south_east       | "SE"         | 135
  south_south_east | "SSE"        | 157.5
  south            | "S"          | 180
  south_south_west | "SSW"        | 202.5
  south_west       | "SW"         | 225
  west_south_west  | "WSW"        | 247.5
  west             | "W"          | 270
  west_north_west  | "WNW"        | 292.5
  north_west       | "NW"         | 315
  north_north_west | "NNW"        | 337.5
}

pub fn turned(from: Azimuth, turn: Turn) -> Azimuth {
  claim result.units == (from.units + turn.units).floor_mod(36_000)

  sum: Degrees = from + turn
  if sum < 0 { sum + 360 } else if sum >= 360 { sum - 360 } else { sum }
}

pub fn opposite(direction: Azimuth) -> Azimuth { turned(direction, 180) }

// The angle between two directions, the short way round.
pub fn gap(a: Azimuth, b: Azimuth) -> Degrees {
  claim 0 <= result <= 180
  claim turned(a, result) == b or turned(b, result) == a

  difference: Degrees = if a < b { b - a } else { a - b }
  if difference > 180 { 360 - difference } else { difference }
}

// People write compass points loosely, as in "S" for a plane that dips toward 135°. But a point
// that is almost at right angles to a direction says nothing about it.
pub fn Compass.points_to(self, direction: Azimuth) -> Bool { gap(@azimuth, direction) < 67.5 }

// The nearest of the eight main points.
pub fn nearest_point(direction: Azimuth) -> Compass {
  claim gap(result.azimuth, direction) <= 22.5

  match (direction.units + 2250) / 4500 {
    1 => :north_east
    2 => :east
    3 => :south_east
    4 => :south
    5 => :south_west
    6 => :west
    7 => :north_west
    else => :north
  }
}

pub fn as_float(angle: Degrees) -> F64 { F64(angle.units) / 100.0 }

// Rounds a computed angle to a tenth of a degree, which is finer than a compass can be read.
pub fn to_tenth(degrees: F64) -> Degrees {
  Degrees.units(10 * (degrees * 10.0).round().to_int_clamped(-7200, 7200))
}

// The direction for any number of degrees from -720 to 720, to the nearest tenth.
pub fn azimuth_near(degrees: F64) -> Azimuth {
  Degrees.units(to_tenth(degrees).units.floor_mod(36_000))
}

pub fn angle_text(angle: Degrees, digits: Size = 1) -> Text {
  hundredths_text(angle.units, digits: digits)
}

pub fn azimuth_text(direction: Azimuth) -> Text { angle_text(direction, digits: 3) }

expect turned(358, 3.4) == 1.4 and turned(2, -3) == 359
expect gap(350, 10) == 20 and gap(10, 190) == 180
expect azimuth_near(359.96) == 0 and azimuth_near(-90.04) == 270
expect azimuth_text(5) == "005" and angle_text(-0.5) == "-0.5" and angle_text(7.05) == "7.05"
