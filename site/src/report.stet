// The two tables that the page puts out, in which every notebook is written the same way.
import fields
import ./rules/angles { Azimuth, Degrees, to_tenth }
import ./rules/chainage { Chainage }
import ./rules/families { Family, family_name }
import ./rules/notebook { Entry, Notebook, Outcome }
import ./rules/plane { Plane }
import ./rules/sections { Section }
import ./rules/stretches { Stretches }
import ./rules/tunnel { Rating, meet }
import ./wording { convention_name }

// `stretch_index` counts along the drive, and is there to sort by.
pub data FamilyRow {
  number: Int,
  stretch: Text,
  stretch_index: Int,
  heading: Azimuth,
  readings: Int,
  dip_direction: Degrees,
  dip: Degrees,
  strike: Degrees?,
  scatter: Degrees,
  fisher_k: Int?,
  angle_to_axis: Degrees,
  strike_to_heading: Degrees?,
  lie: Text,
  rating: Rating,
}

pub FamilyRow is fields.Fields

// A row has angles only if its reading was accepted. `status` is its family's name, or else says
// why it has none.
pub data ReadingRow {
  position: Int,
  notebook: Text,
  line: Int,
  chainage: Chainage?,
  stretch: Text,
  written: Text,
  convention: Text,
  declination: Degrees,
  dip_direction: Degrees?,
  dip: Degrees?,
  strike: Degrees?,
  family: Int?,
  status: Text,
  note: Text,
}

pub ReadingRow is fields.Fields

// A row for each family in each section. `headings` has an item for each of the sections.
pub fn family_rows(sections: [Section], headings: [Azimuth]) -> List<FamilyRow> {
  claim result.size == sections.sum(section => section.grouping.families.size)
  claim every at in 1..result.size { result[at - 1].stretch_index <= result[at].stretch_index }
  claim every row in result {
    index = row.stretch_index
    0 <= index < sections.size and any family in sections[index].grouping.families {
      row == family_row(family, sections[index].name, index, headings[index])
    }
  }

  var rows = List<FamilyRow>()
  for index, section in sections {
    for family in section.grouping.families {
      rows.push(family_row(family, section.name, index, headings[index]))
    }
  }

  rows
}

fn family_row(family: Family, stretch: Str, stretch_index: Int, heading: Azimuth) -> FamilyRow {
  claim result.heading == heading and result.rating == meet(family.summary.average, heading).rating
  claim result.number == family.number and result.readings == family.members.size
  claim result.dip_direction == family.summary.average.direction
  claim result.dip == family.summary.average.dip
  claim if result.dip >= 85 { result.rating is not :very_favorable | :favorable }

  average = family.summary.average
  meeting = meet(average, heading)
  FamilyRow {
    number: family.number,
    stretch,
    stretch_index,
    heading,
    readings: family.members.size,
    dip_direction: average.direction,
    dip: average.dip,
    strike: strike_of(average),
    scatter: to_tenth(family.summary.scatter),
    fisher_k: family.summary.fisher_k.map(k => k.round().to_int_clamped()),
    angle_to_axis: to_tenth(meeting.angle),
    strike_to_heading: meeting.strike_angle,
    lie: meeting.lie.label,
    rating: meeting.rating,
  }
}

// `family_numbers` has an item for each of the entries.
pub fn reading_rows(
  notebooks: [Notebook],
  entries: [Entry],
  family_numbers: [Int?],
  stretches: Stretches,
) -> List<ReadingRow> {
  // Each entry has one row, with its own plane, chainage, stretch, family and declination.
  claim result.size == entries.size
  claim every position, row in result {
    entry = entries[position]
    row.line == entry.line
      and row.written == entry.written
      and row.chainage == entry.chainage
      and row.stretch == stretches.name_of(stretches.index_of(entry.chainage))
      and row.family == family_numbers[position]
      and match entry.outcome {
        :accepted(plane) => row.dip_direction == some(plane.direction)
          and row.dip == some(plane.dip)
          and row.status == if row.family is some(number) { "F{number}" } else { "Unassigned" }
        :held(_, _, _) => row.dip_direction is none and row.dip is none and row.status == "Held"
        :unreadable(_) =>
          row.dip_direction is none and row.dip is none and row.status == "Unreadable"
        :waiting => row.dip_direction is none and row.dip is none and row.status == "Waiting"
      }
  }

  claim every position, row in result {
    any notebook in notebooks {
      notebook.id == entries[position].notebook_id and row.declination == notebook.declination
    }
  }

  names = List.filled_by(stretches.all.size + 1, index => stretches.name_of(index))
  List.filled_by(entries.size, position => {
    entry = entries[position]
    notebook =
      notebooks.first_where(it => it.id == entry.notebook_id) else panic("an entry has a notebook")
    ReadingRow {
      position,
      notebook: notebook.title(),
      line: entry.line,
      chainage: entry.chainage,
      stretch: names[stretches.index_of(entry.chainage)],
      written: entry.written,
      convention: convention_text(notebook),
      declination: notebook.declination,
      dip_direction: entry.plane()?.direction,
      dip: entry.plane()?.dip,
      strike: strike_of(entry.plane()),
      family: family_numbers[position],
      status: status_text(entry.outcome, family_numbers[position]),
      note: entry.note,
    }
  })
}

// A flat plane has no strike.
fn strike_of(plane: Plane?) -> Degrees? {
  if plane is some(tilted) and tilted.dip > 0 { tilted.strike() } else { none }
}

fn convention_text(notebook: Notebook) -> Text {
  name = convention_name(notebook.convention else return "")
  if notebook.unit == :gon { "{name}, in gon" } else { name }
}

fn status_text(outcome: Outcome, family: Int?) -> Text {
  match outcome {
    :accepted(_) => family_name(family else return "Unassigned")
    :held(_, _, _) => "Held"
    :unreadable(_) => "Unreadable"
    :waiting => "Waiting"
  }
}
