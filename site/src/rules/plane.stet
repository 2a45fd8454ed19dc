// The one form that every notation is converted to.
import ./angles { Azimuth, Dip, Turn, angle_text, azimuth_text, opposite, turned }

// A plane, by the direction in which it dips and how steeply. An upright plane dips both ways and a
// flat one no way, so each of those has just one spelling, and `==` means "is the same plane".
pub type Plane { pub readonly direction: Azimuth, pub readonly dip: Dip }
  claim if @dip == 0 { @direction == 0 }
  claim if @dip == 90 { @direction < 180 }

pub fn Plane.new(direction: Azimuth, dip: Dip) -> Plane {
  claim result.dip == dip
  claim if 0 < dip < 90 { result.direction == direction }
  claim if dip == 90 {
    result.direction == direction or result.direction == opposite(direction)
  }

  if dip == 0 { return Plane { direction: 0, dip } }
  if dip == 90 and direction >= 180 { return Plane { direction: opposite(direction), dip } }
  Plane { direction, dip }
}

// The strike by the right-hand rule, so the plane dips to its right.
pub fn Plane.strike(self) -> Azimuth { turned(@direction, -90) }

// The same plane by true north, if it was measured from a north that lies `declination` east of
// that.
pub fn Plane.corrected(self, declination: Turn) -> Plane {
  Plane(turned(@direction, declination), @dip)
}

// Dip direction and dip, as in "135/60".
pub fn Plane.label(self) -> Text { "{azimuth_text(@direction)}/{angle_text(@dip, digits: 2)}" }

// Correcting north turns the dip direction clockwise by the declination, and leaves the dip alone.
pub proof fn north_is_corrected(direction: Azimuth, dip: Dip, declination: Turn) {
  claim Plane(direction, dip).corrected(declination) == Plane(turned(direction, declination), dip)
}

expect Plane(270, 90) == Plane(90, 90) and Plane(270, 89.99) != Plane(90, 89.99)
expect Plane(123, 0) == Plane(321, 0)
expect Plane(358, 5).corrected(3.4).label() == "001.4/05"
expect Plane(45, 60).strike() == 315
