// The brief's rules about notations, which are proved for every reading.
import ./angles { Azimuth, Compass, Dip, gap, nearest_point, opposite, turned }
import ./notation { Convention, Reading, interpret }
import ./plane { Plane }

// However a plane is written, it comes back as that plane.
pub proof fn equivalent_notations_agree(direction: Azimuth, dip: Dip, side: Compass) {
  spec expected = notation.Meaning.one(Plane(direction, dip))
  spec dips_to_right = Reading { bearing: turned(direction, -90), dip }
  spec dips_to_left = Reading { bearing: turned(direction, 90), dip }

  claim interpret(Reading { bearing: direction, dip }, :direction_dip) == expected
  claim interpret(Reading { bearing: direction, dip }, :dip_direction) == expected
  claim interpret(dips_to_right, :right_hand) == expected
  claim interpret(dips_to_left, :left_hand) == expected

  // With letters, either end of the strike will do.
  claim if gap(side.azimuth, direction) < 67.5 {
    interpret(Reading { ..dips_to_right, letters: side }, :lettered) == expected
      and interpret(Reading { ..dips_to_left, letters: side }, :lettered) == expected
      and interpret(Reading { ..dips_to_right, letters: side }, :right_hand) == expected
      and interpret(Reading { ..dips_to_left, letters: side }, :left_hand) == expected
  }
}

// An upright plane is the same from both sides, and a flat one from every side.
pub proof fn upright_and_flat_planes_have_no_side(direction: Azimuth, other: Azimuth) {
  claim Plane(direction, 90) == Plane(opposite(direction), 90)
  claim Plane(direction, 0) == Plane(other, 0)
}

// A tilted strike is held, with both of its sides on offer, unless letters pick one of them.
pub proof fn a_strike_without_a_side_is_held(strike: Azimuth, dip: Dip, letters: Compass?) {
  spec (right, left) = (turned(strike, 90), turned(strike, -90))
  spec picks_a_side =
    letters is some(side) and min(gap(side.azimuth, right), gap(side.azimuth, left)) < 67.5
  spec meaning = interpret(Reading { bearing: strike, dip, letters }, :lettered)

  claim (meaning is :two(_, _, _)) == (0 < dip < 90 and not picks_a_side)
  claim if meaning is :two(_, first, second) { first == right and second == left }
}

// The harm to avoid is a fracture that's silently drawn leaning the wrong way. So until someone
// decides otherwise, an accepted plane agrees with both the letters and the notebook's rule.
pub proof fn nothing_is_guessed(reading: Reading, convention: Convention) {
  spec is_undecided_slope = reading.decision is none and 0 < reading.dip < 90

  claim if is_undecided_slope and interpret(reading, convention) is :one(plane) {
    plane.dip == reading.dip
      and (reading.letters is not some(side) or gap(side.azimuth, plane.direction) < 67.5)
      and match convention {
        :direction_dip | :dip_direction => plane.direction == reading.bearing
        :right_hand => plane.direction == turned(reading.bearing, 90)
        :left_hand => plane.direction == turned(reading.bearing, -90)
        :lettered => reading.letters is not none and gap(plane.direction, reading.bearing) == 90
      }
  }
}

// Deciding on the compass point nearest to either direction gives the plane that dips that way.
// Only a reading that's held by an earlier decision can have a direction that it doesn't offer.
pub proof fn a_decision_settles_it(reading: Reading, convention: Convention, chosen: Azimuth) {
  spec decided = Reading { ..reading, decision: nearest_point(chosen) }

  claim if interpret(reading, convention) is :two(_, first, second)
      and (chosen == first or chosen == second) {
    if reading.decision is none or reading.offers(convention, chosen) {
      interpret(decided, convention) == :one(Plane(chosen, reading.dip))
    } else {
      interpret(decided, convention) == :misfit
    }
  }
}

// A reading isn't refused if it has no decision, or one that points to the plane it gives anyway.
pub proof fn a_needless_decision_does_no_harm(
  reading: Reading,
  convention: Convention,
  side: Compass,
) {
  require reading.decision is none

  claim interpret(reading, convention) is not :misfit
  claim if interpret(reading, convention) is :one(plane)
      and gap(side.azimuth, plane.direction) < 67.5 {
    interpret(Reading { ..reading, decision: side }, convention) == :one(plane)
  }
}

// A decision that picks neither side of a tilted strike holds it, with or without a rule.
pub proof fn a_decision_along_the_strike_holds_it(reading: Reading, convention: Convention) {
  spec (right, left) = (turned(reading.bearing, 90), turned(reading.bearing, -90))
  spec picks_neither = reading.decision is some(side)
    and min(gap(side.azimuth, right), gap(side.azimuth, left)) >= 67.5

  claim if convention.gives_strike() and 0 < reading.dip < 90 and picks_neither {
    interpret(reading, convention) is :two(_, first, second)
      and ((first, second) == (right, left) or (first, second) == (left, right))
  }
}

// The harm to avoid is a fracture that's turned from where its crew measured it, by a decision that
// was made about something else. So where the crew wrote just numbers, those alone place it.
pub proof fn no_decision_turns_bare_numbers(reading: Reading, convention: Convention) {
  spec to_right = Plane(turned(reading.bearing, 90), reading.dip)
  spec to_left = Plane(turned(reading.bearing, -90), reading.dip)

  claim if reading.letters is none and interpret(reading, convention) is :one(plane) {
    match convention {
      :direction_dip | :dip_direction => plane == Plane(reading.bearing, reading.dip)
      :right_hand => plane == to_right
      :left_hand => plane == to_left
      :lettered => plane == to_right or plane == to_left
    }
  }
}
