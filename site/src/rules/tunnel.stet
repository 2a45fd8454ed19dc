// How a plane meets a level tunnel.
import ./angles { Azimuth, Degrees, Dip, as_float, gap, opposite }
import ./plane { Plane }
import ./sphere { angle_between, level_line, pole_of }

// A vertical set's average leans a little one way or the other, by the chance of its readings.
pub const upright_dip: Dip = 85

// How the plane lies as the tunnel advances. It's crossed `with_dip` if it slopes down ahead of the
// face, and `against_dip` if it slopes down toward the portal.
pub table Lie | label: Str {
  gentle      | "Nearly flat"
  along       | "Runs along the tunnel"
  with_dip    | "Driven with the dip"
  against_dip | "Driven against the dip"
  upright     | "Upright, across the tunnel"
}

pub table Rating   | label: Str {
  very_favorable   | "Very favorable"
  favorable        | "Favorable"
  fair             | "Fair"
  unfavorable      | "Unfavorable"
  very_unfavorable | "Very unfavorable"
}

// The table above goes from the best to the worst.
pub fn worst_of(ratings: [Rating]) -> Rating? {
  claim (result is none) == ratings.is_empty()
  claim if result is some(worst) {
    ratings.has(worst) and ratings.all(rating => Int(rating) <= Int(worst))
  }

  // The harm to avoid is a stretch that looks better than one of its families.
  claim if ratings.has(:very_unfavorable) { result == some(:very_unfavorable) }
  claim if result is some(:very_favorable | :favorable) {
    ratings.all(rating => rating is :very_favorable | :favorable)
  }

  ratings.max_by(rating => Int(rating))
}

// `angle` is between the tunnel's axis and the plane itself, and `strike_angle` is between the two
// on a map. Both go from 0 to 90 degrees, and a flat plane has no strike.
pub data Meeting { angle: F64, strike_angle: Degrees?, lie: Lie, rating: Rating }

pub fn meet(plane: Plane, heading: Azimuth) -> Meeting {
  // The harm to avoid is rock that's classed as better for a lean that may be only scatter.
  claim if plane.dip >= 85 { result.rating is not :very_favorable | :favorable }

  // Such a plane is upright if it crosses the tunnel, and no other plane is.
  spec crosses = min(gap(plane.strike(), heading), gap(opposite(plane.strike()), heading)) >= 45
  claim (result.lie == :upright) == (plane.dip >= 85 and crosses)
  claim if plane.dip >= 85 {
    if crosses {
      result.rating == :fair
    } else {
      result.lie == :along and result.rating == :very_unfavorable
    }
  }

  lie = lie_of(plane, heading)
  Meeting {
    angle: 90.0 - angle_between(pole_of(plane), level_line(as_float(heading))),
    strike_angle: if plane.dip == 0 { none } else { strike_angle(plane, heading) },
    lie,
    rating: rate(lie, plane.dip >= 45),
  }
}

fn strike_angle(plane: Plane, heading: Azimuth) -> Degrees {
  claim result == min(gap(plane.strike(), heading), gap(opposite(plane.strike()), heading))

  (gap(plane.direction, heading) - 90).abs()
}

fn lie_of(plane: Plane, heading: Azimuth) -> Lie {
  if plane.dip < 20 { return :gentle }
  if strike_angle(plane, heading) < 45 { return :along }
  if plane.dip >= upright_dip { return :upright }
  if gap(plane.direction, heading) < 90 { :with_dip } else { :against_dip }
}

// This is Bieniawski's table from the Rock Mass Rating system (1989). An upright plane is crossed
// neither with nor against its dip, so it gets the more cautious of those two ratings.
table rate(lie: Lie, is_steep: Bool) -> Rating {
  :gentle                  | _     => :fair
  :along                   | true  => :very_unfavorable
  :along                   | false => :fair
  :with_dip                | true  => :very_favorable
  :with_dip                | false => :favorable
  :against_dip or :upright | true  => :fair
  :against_dip or :upright | false => :unfavorable
}

// Driving from the other portal keeps the strike's angle, and swaps "with" and "against" the dip.
pub proof fn from_the_other_portal(plane: Plane, heading: Azimuth) {
  claim strike_angle(plane, opposite(heading)) == strike_angle(plane, heading)
  claim (lie_of(plane, heading) == :with_dip) == (lie_of(plane, opposite(heading)) == :against_dip)
}
