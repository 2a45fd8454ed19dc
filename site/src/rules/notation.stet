// What a reading means under each convention, and when it could mean two things.
import ./angles { Azimuth, Compass, Dip, opposite, turned }
import ./plane { Plane }

// What a notebook's two numbers stand for.
pub type Convention = direction_dip | dip_direction | right_hand | left_hand | lettered

// A reading as it was written. `letters` is the side that follows the dip, as in "60SE", and
// `decision` is the side that a reviewer chose.
pub data Reading { bearing: Azimuth, dip: Dip, letters: Compass? = none, decision: Compass? = none }

// Why a reading has two possible tilt directions.
pub type Doubt = no_side | side_along_strike | side_contradicts_numbers

// A reading is a `misfit` if its decision would give a plane that it doesn't offer.
pub type Meaning = one(Plane) | two(Doubt, Azimuth, Azimuth) | misfit

pub fn Convention.gives_strike(self) -> Bool { self is :right_hand | :left_hand | :lettered }

pub fn interpret(reading: Reading, convention: Convention) -> Meaning {
  // A reading is never held when both of its directions give the same plane.
  claim if result is :two(_, first, second) {
    Plane(first, reading.dip) != Plane(second, reading.dip)
  }

  (first, second) = possible_directions(reading, convention)
  if Plane(first, reading.dip) == Plane(second, reading.dip) {
    return settle(reading, convention, first)
  }

  if reading.decision is some(side) and side.points_to(first) != side.points_to(second) {
    return settle(reading, convention, if side.points_to(first) { first } else { second })
  }

  :two(doubt_about(reading, convention), first, second)
}

// A decision may have been made under another convention, or typed by hand, so it isn't trusted.
fn settle(reading: Reading, convention: Convention, direction: Azimuth) -> Meaning {
  if reading.offers(convention, direction) { :one(Plane(direction, reading.dip)) } else { :misfit }
}

// Whether the reading, without its decision, could be the plane that dips this way.
pub fn Reading.offers(self, convention: Convention, direction: Azimuth) -> Bool {
  (first, second) = possible_directions(Reading { ..self, decision: none }, convention)
  plane = Plane(direction, @dip)
  plane == Plane(first, @dip) or plane == Plane(second, @dip)
}

// A reviewer's decision takes the place of the crew's letters.
fn Reading.side(self) -> Compass? {
  if @decision is none { @letters } else { @decision }
}

// Where the plane dips by the numbers alone. A lettered strike has no rule, so this is only one of
// its two sides.
fn direction_by_rule(bearing: Azimuth, convention: Convention) -> Azimuth {
  match convention {
    :direction_dip | :dip_direction => bearing
    :right_hand | :lettered => turned(bearing, 90)
    :left_hand => turned(bearing, -90)
  }
}

// The directions in which the plane might dip. They're the same if there's no doubt.
fn possible_directions(reading: Reading, convention: Convention) -> (Azimuth, Azimuth) {
  ruled = direction_by_rule(reading.bearing, convention)
  other = opposite(ruled)
  has_rule = convention != :lettered
  side = reading.side() else return (ruled, if has_rule { ruled } else { other })

  if side.points_to(ruled) { return (ruled, ruled) }
  if side.points_to(other) {
    return (if has_rule { ruled } else { other }, other)
  }

  if convention.gives_strike() { return (ruled, other) }

  // The letters lie across what should be a dip direction, so the crew may have written a strike.
  across = turned(ruled, 90)
  (ruled, if side.points_to(across) { across } else { opposite(across) })
}

fn doubt_about(reading: Reading, convention: Convention) -> Doubt {
  side = reading.side() else return :no_side
  across = turned(reading.bearing, 90)
  is_across = side.points_to(across) or side.points_to(opposite(across))
  if convention.gives_strike() and not is_across {
    :side_along_strike
  } else {
    :side_contradicts_numbers
  }
}
