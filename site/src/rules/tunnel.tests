import random
import ./angles { turned }
import ./grouping_helpers { group_text }
import ./settings { Settings }

test "the angle to the axis, worked out by hand" {
  expect meet(Plane(20, 90), 20).angle.is_near(90.0, 1e-9)
  expect meet(Plane(20, 35), 20).angle.is_near(35.0, 1e-9)
  expect meet(Plane(110, 70), 20).angle.is_near(0.0, 1e-9)

  // Its sine is sin 45° × cos 45°, which is a half.
  expect meet(Plane(35, 45), 350).angle.is_near(30.0, 1e-9)
  expect meet(Plane(35, 45), 5).strike_angle == some(60)
}

test "the angle's sine is that of the dip, times the cosine of its turn from the heading" (
  plane: Plane,
  heading: Azimuth,
) {
  turn = (as_float(plane.direction) - as_float(heading)).to_radians()
  sine = as_float(plane.dip).to_radians().sin() * turn.cos().abs()
  angle = meet(plane, heading).angle
  expect 0.0 <= angle <= 90.0 and angle.to_radians().sin().is_near(sine, 1e-12)
}

test "a flat plane has no strike, and never meets the axis" (heading: Azimuth) {
  meeting = meet(Plane(0, 0), heading)
  expect meeting.strike_angle is none and meeting.angle.is_near(0.0, 1e-9)
}

fn rating(direction: Azimuth, dip: Dip) -> Rating { meet(Plane(direction, dip), 0).rating }

test "each cell of Bieniawski's table, for a drive to the north" {
  expect rating(0, 60) == :very_favorable and rating(0, 30) == :favorable
  expect rating(180, 60) == :fair and rating(180, 30) == :unfavorable
  expect rating(90, 60) == :very_unfavorable and rating(270, 30) == :fair
  expect rating(each(0, 90, 180), 10) == :fair
}

test "the table's borders" {
  expect rating(0, 19.9) == :fair and rating(0, 20) == :favorable
  expect rating(0, 44.9) == :favorable and rating(0, 45) == :very_favorable
  expect rating(45, 60) == :very_favorable and rating(45.1, 60) == :very_unfavorable
  expect rating(0, 84.9) == :very_favorable and rating(0, each(85, 89.9, 90)) == :fair
}

test "an upright plane is rated the same from both portals" {
  expect meet(Plane(0, 90), each(0, 180)).rating == :fair
}

// How the one family of these dip directions and dips meets the tunnel.
fn family_meeting(lines: Str, heading: Azimuth) -> (Lie, Rating) {
  [family] = group_text(lines, Settings {}).families else panic("the readings are one family")
  meeting = meet(family.summary.average, heading)
  (meeting.lie, meeting.rating)
}

test "a family is upright from an average of 85.0°, as the table rounds it" {
  lines = "148/{each("85", "84.96")}\n".repeat(5)
  expect family_meeting(lines, each(148, 328)) == (:upright, :fair)
}

test "a family that's a tenth of a degree less steep is driven with or against its dip" {
  lines = "148/{each("84.9", "84.94")}\n".repeat(5)
  expect family_meeting(lines, 148) == (:with_dip, :very_favorable)
  expect family_meeting(lines, 328) == (:against_dip, :fair)
}

test "a nearly upright family that runs along the tunnel is very unfavorable" {
  expect family_meeting("058/88\n".repeat(5), 148) == (:along, :very_unfavorable)
}

test "a vertical set across the drive is fair, however its readings happen to lean" (
  seed: u64,
  heading: Azimuth,
) {
  var rng = random.new(seed)
  lines = List.filled_by(30, _ => {
    direction = turned(heading, Degrees.units(rng.below(1601) - 800))
    dip = Degrees.units(9000 - rng.below(801))
    "{if rng.chance(0.5) { direction } else { opposite(direction) }}/{dip}"
  })

  expect family_meeting(lines.join("\n"), heading) == (:upright, :fair)
}
