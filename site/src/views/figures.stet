// Angles in a table's column, where each has one decimal place so that they line up.
import ../rules/angles { Degrees, as_float, azimuth_near, to_tenth }

pub view Angle(degrees: Degrees?) {
  if degrees is some(known) { "{as_float(to_tenth(as_float(known))).to_fixed(1)}°" }
}

// A bearing that rounds up to a full circle is shown as north.
pub view Bearing(degrees: Degrees?) {
  if degrees is some(known) {
    "{as_float(azimuth_near(as_float(known))).to_fixed(1).pad_start(5, fill: '0')}°"
  }
}
