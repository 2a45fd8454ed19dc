// The brief's rules about notations, for the entries that the page shows. They start from the
// numbers and letters that were read from a line, whatever those are.
import ./angles { Azimuth, Dip, gap, turned }
import ./chainage { read_mark }
import ./notation { Convention, Reading, interpret }
import ./notebook { Entry, Notebook, is_entry_of }
import ./plane { Plane, north_is_corrected }
import ./shorthand { Style, read_line }

// Whether an entry is from a notebook in this convention, and its line was read as `reading`.
pub spec fn was_read_as(
  notebook: Notebook,
  entry: Entry,
  convention: Convention,
  reading: Reading,
) -> Bool {
  line = notebook.text.lines().get(entry.line - 1) else return false
  style = Style { convention, unit: notebook.unit, letter_o: notebook.letter_o }
  is_entry_of(notebook, entry)
    and notebook.convention == convention
    and read_mark(line) is none
    and read_line(line, style) returns found
    and found == reading
}

// Crews who measure one fracture get one plane, whatever their conventions and declinations.
pub proof fn crews_agree(
  notebook: Notebook,
  entry: Entry,
  convention: Convention,
  reading: Reading,
  true_direction: Azimuth,
) {
  require was_read_as(notebook, entry, convention, reading), reading.decision is none

  spec by_compass = turned(true_direction, -notebook.declination)
  spec is_written_right = (reading.letters is not some(side)
      or gap(side.azimuth, by_compass) < 67.5)
    and match convention {
      :direction_dip | :dip_direction => reading.bearing == by_compass
      :right_hand => reading.bearing == turned(by_compass, -90)
      :left_hand => reading.bearing == turned(by_compass, 90)
      :lettered => reading.letters is not none and gap(reading.bearing, by_compass) == 90
    }

  claim if is_written_right { entry.plane() == Plane(true_direction, reading.dip) }
}

// A tilted strike with neither a rule nor a side is held, and both of its sides are offered.
pub proof fn a_bare_strike_is_held(notebook: Notebook, entry: Entry, strike: Azimuth, dip: Dip) {
  require was_read_as(notebook, entry, :lettered, Reading { bearing: strike, dip }), 0 < dip < 90

  spec true_strike = turned(strike, notebook.declination)

  claim entry.outcome is :held(_, right, left)
    and right.plane == Plane(turned(true_strike, 90), dip)
    and left.plane == Plane(turned(true_strike, -90), dip)
}

// The harm to avoid is a fracture that's drawn leaning away from the side that its crew wrote.
pub proof fn no_entry_leans_against_its_letters(
  notebook: Notebook,
  entry: Entry,
  convention: Convention,
  reading: Reading,
) {
  require was_read_as(notebook, entry, convention, reading),
    reading.decision is none,
    0 < reading.dip < 90

  claim if entry.plane() is some(plane) and reading.letters is some(side) {
    plane.dip == reading.dip
      and gap(turned(side.azimuth, notebook.declination), plane.direction) < 67.5
  }
}

// A decision never gives a plane that its line doesn't offer without it. `plain_entry` is from the
// same reading with no decision, in a notebook that has the same convention and north.
pub proof fn a_decision_gives_no_new_plane(
  notebook: Notebook,
  entry: Entry,
  plain_notebook: Notebook,
  plain_entry: Entry,
  convention: Convention,
  reading: Reading,
) {
  require was_read_as(notebook, entry, convention, reading),
    was_read_as(plain_notebook, plain_entry, convention, Reading { ..reading, decision: none }),
    plain_notebook.declination == notebook.declination

  claim if entry.plane() is some(plane) {
    match plain_entry.outcome {
      :accepted(only) => plane == only
      :held(_, first, second) => plane == first.plane or plane == second.plane
      else => false
    }
  }

  prove if interpret(reading, convention) is :one(plane) {
    entry.plane() == plane.corrected(notebook.declination)
  } else {
    entry.plane() is none
  }

  prove if interpret(Reading { ..reading, decision: none }, convention) is :one(plane) {
    plain_entry.outcome == :accepted(plane.corrected(notebook.declination))
  } else {
    plain_entry.outcome is not :accepted(_)
  }

  if interpret(Reading { ..reading, decision: none }, convention) is :two(_, first, second) {
    north_is_corrected(first, reading.dip, notebook.declination)
    north_is_corrected(second, reading.dip, notebook.declination)
  }
}
