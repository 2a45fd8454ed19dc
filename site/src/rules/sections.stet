// Shares the readings out among the stretches, and groups each stretch on its own.
import ./angles { Azimuth }
import ./clustering { Settings }
import ./families { Family, Grouping, group }
import ./naming { name_families }
import ./notebook { Entry }
import ./sphere { Vector }
import ./stretches { Stretch, Stretches }

// A stretch and what's in it. With no `stretch`, it's Elsewhere, or else the whole of a survey that
// isn't divided. Its families have their names along the drive, and are still in order of size.
// `positions` and the grouping's members are among all of the survey's entries.
pub data Section { stretch: Stretch?, name: Text, positions: List<Size>, grouping: Grouping }

// The heading that each section is rated at, where `elsewhere` is the survey's own.
pub fn headings_of(sections: [Section], elsewhere: Azimuth) -> List<Azimuth> {
  sections.map(section => section.stretch?.heading else elsewhere)
}

// Whether a section has the members and figures of `alone`, which is a grouping of just its
// entries.
pub spec fn is_grouped_as(section: Section, alone: Grouping) -> Bool {
  section.grouping.unassigned == alone.unassigned.map(at => section.positions[at])
    and section.grouping.families.size == alone.families.size
    and every i, family in section.grouping.families {
      family.members == alone.families[i].members.map(at => section.positions[at])
        and identical(family.summary, alone.families[i].summary)
    }
}

pub fn divide(entries: [Entry], stretches: Stretches, settings: Settings) -> List<Section> {
  // Each stretch has a section, in order. Elsewhere is last, and is left out if it's empty.
  spec count = stretches.all.size
  spec has_elsewhere =
    count == 0 or entries.any(entry => stretches.place_of(entry.chainage) == count)
  claim result.size == if has_elsewhere { count + 1 } else { count }
  claim every place, section in result {
    section.stretch == stretches.all.get(place)
      and section.positions == range_list(0, entries.size)
        .filter(at => stretches.place_of(entries[at].chainage) == place)
  }

  // Nothing but a family's name depends on the other stretches, and no name is used twice in one.
  claim every section in result {
    if group(section.positions.map(at => entries[at]), settings) returns alone {
      is_grouped_as(section, alone)
    }
  }

  claim every section in result {
    every later, family in section.grouping.families {
      every other in section.grouping.families[..later] { other.number != family.number }
    }
  }

  places = entries.map(entry => stretches.place_of(entry.chainage))
  var sections = List<Section>(), latest = List<Vector>()
  for place in 0..=stretches.all.size {
    positions = positions_in(place, places)
    stretch = stretches.all.get(place)
    if place > 0 and stretch is none and positions.is_empty() { break }
    alone = group(positions.map(at => entries[at]), settings)
    numbers = name_families(edit latest, alone.families.map(it => it.summary.center), settings)
    grouping = in_survey(alone, numbers, positions)
    sections.push(Section { stretch, name: stretches.name_of(place), positions, grouping })
  }

  sections
}

fn positions_in(place: Size, places: [Size]) -> List<Size> {
  var positions = List<Size>()
  for at, own in places {
    if own == place { positions.push(at) }
  }

  positions
}

// Gives a stretch's families their names, and its readings their positions in the whole survey.
fn in_survey(alone: Grouping, numbers: [Int], positions: [Size]) -> Grouping {
  families = List.filled_by(alone.families.size, i => Family {
    number: numbers[i],
    members: alone.families[i].members.map(at => positions[at]),
    summary: alone.families[i].summary,
  })

  Grouping { families, unassigned: alone.unassigned.map(at => positions[at]) }
}

// The families and the unassigned readings of every section, so a name may be there several times.
pub fn all_together(sections: [Section]) -> Grouping {
  Grouping {
    families: sections.flat_map(section => section.grouping.families),
    unassigned: sections.flat_map(section => section.grouping.unassigned),
  }
}

// How many readings each name has over all the sections. A name first appears after the lower ones,
// so they're in order.
pub fn readings_by_name(sections: [Section]) -> Map<Int, Int> {
  var counts = Map<Int, Int>()
  for section in sections {
    for family in section.grouping.families {
      counts.get_or_insert(family.number, 0) += family.members.size
    }
  }

  counts
}
