// Divides the readings among the stretches, and groups each stretch on its own.
import ./angles { Azimuth }
import ./families { Family, Grouping, count_accepted, group, times_listed }
import ./naming { name_families }
import ./notebook { Entry }
import ./positions { is_rising, positions_of }
import ./settings { FamilySize, Reach, Settings }
import ./sphere { Vector }
import ./stretches { Stretch, Stretches }

part sections_lemmas

// A stretch and what's in it. With no `stretch`, it's Elsewhere, or else the whole of a survey that
// isn't divided. Its families have their names along the drive, and are still in order of size.
// `positions` and the grouping's members are among all of the survey's entries.
// `least_size` is how many readings a family takes here.
pub data Section {
  stretch: Stretch?,
  name: Text,
  positions: List<Size>,
  least_size: FamilySize,
  grouping: Grouping,
}

// The heading that each section is rated at, where `elsewhere` is the survey's own.
pub fn headings_of(sections: [Section], elsewhere: Azimuth) -> List<Azimuth> {
  sections.map(section => section.stretch?.heading else elsewhere)
}

// Whether `grouping` has the members and figures of `alone`, which is of just these positions.
pub spec fn is_same_but_for_names(grouping: Grouping, alone: Grouping, positions: [Size]) -> Bool {
  grouping.unassigned == alone.unassigned.map(at => positions[at])
    and grouping.families.size == alone.families.size
    and every i, family in grouping.families {
      family.members == alone.families[i].members.map(at => positions[at])
        and identical(family.summary, alone.families[i].summary)
    }
}

// Whether a section is grouped as just its own entries are, with what a family takes there.
pub spec fn is_grouped_alone(section: Section, entries: [Entry], reach: Reach) -> Bool {
  section.positions.all(at => at < entries.size)
    and if group(
      section.positions.map(at => entries[at]),
      reach,
      section.least_size,
    ) returns alone {
      is_same_but_for_names(section.grouping, alone, section.positions)
    }
}

pub spec fn lists_its_own(section: Section, entries: [Entry]) -> Bool {
  every position, entry in entries {
    times_listed(section.grouping, position)
      == if section.positions.has(position) and entry.outcome is :accepted(_) { 1 } else { 0 }
  }
}

pub fn divide(entries: [Entry], stretches: Stretches, settings: Settings) -> List<Section> {
  // Each stretch has a section, in order. Elsewhere is last, and is left out if it's empty.
  spec count = stretches.all.size
  spec has_elsewhere =
    count == 0 or entries.any(entry => stretches.index_of(entry.chainage) == count)
  claim result.size == if has_elsewhere { count + 1 } else { count }
  claim every index, section in result {
    section.stretch == stretches.all.get(index)
      and section.positions == range_list(0, entries.size)
        .filter(at => stretches.index_of(entries[at].chainage) == index)
  }

  claim every position, entry in entries {
    stretches.index_of(entry.chainage) < result.size and every index, section in result {
      section.positions.has(position) == (index == stretches.index_of(entry.chainage))
    }
  }

  // An accepted reading is listed once in its own section. No other is listed there.
  claim every section in result { lists_its_own(section, entries) }
  claim every section in result {
    every family in section.grouping.families {
      family.members.all(member => member < entries.size)
    }
  }

  // Nothing but a family's name depends on the other stretches, and no name is used twice in one.
  claim every section in result { is_grouped_alone(section, entries, settings.reach) }
  claim every section in result {
    every later, family in section.grouping.families {
      every other in section.grouping.families[..later] { other.number != family.number }
    }
  }

  // What a family takes goes by its own section's accepted readings, and no family has fewer.
  claim every section in result {
    section.least_size
        == settings.least_among(count_accepted(section.positions.map(at => entries[at])))
      and section.grouping.families.all(family => family.members.size >= section.least_size)
  }

  // No family has fewer readings than either slider asks for.
  claim every section in result {
    accepted = count_accepted(section.positions.map(at => entries[at]))
    every family in section.grouping.families {
      family.members.size >= settings.least_size
        and 100 * family.members.size >= settings.least_percent * accepted
    }
  }

  // The first section's families are numbered from the largest, as are those of an undivided
  // survey.
  claim every i, family in result[0].grouping.families { family.number == i + 1 }

  indexes = entries.map(entry => stretches.index_of(entry.chainage))
  var sections = List<Section>(), latest = List<Vector>()
  last = stretches.all.size
  for index in 0..if last == 0 or indexes.has(last) { last + 1 } else { last } {
    invariant sections.size == index and (index > 0 or latest.is_empty())

    positions = positions_of(index, indexes)
    stretch = stretches.all.get(index)
    own = positions.map(at => entries[at])
    least_size = settings.least_among(count_accepted(own))
    alone = group(own, settings.reach, least_size)
    numbers =
      name_families(edit latest, alone.families.map(it => it.summary.center), settings.reach)
    grouping = in_survey(alone, numbers, positions)
    section = Section { stretch, name: stretches.name_of(index), positions, least_size, grouping }
    prove is_grouped_alone(section, entries, settings.reach)
    prove every position, entry in entries {
      times_listed(section.grouping, position)
        == if section.positions.has(position) and entry.outcome is :accepted(_) { 1 } else { 0 }
    } by {
      moving_keeps_listings(section.grouping, alone, section.positions, position)
    }

    sections.push(section)
  }

  sections
}

// Gives a stretch's families their names, and its readings their positions in the whole survey.
fn in_survey(alone: Grouping, numbers: [Int], positions: [Size]) -> Grouping {
  claim is_same_but_for_names(result, alone, positions)
  claim every i, family in result.families { family.number == numbers[i] }

  families = List.filled_by(alone.families.size, i => Family {
    number: numbers[i],
    members: alone.families[i].members.map(at => positions[at]),
    summary: alone.families[i].summary,
  })

  Grouping { families, unassigned: alone.unassigned.map(at => positions[at]) }
}

// The families and the unassigned readings of every section, so a name may be there several times.
pub fn all_together(sections: [Section]) -> Grouping {
  claim every section in sections {
    every family in section.grouping.families {
      any other in result.families { identical(other, family) }
    }
  }

  claim every other in result.families {
    any section in sections {
      any family in section.grouping.families { identical(other, family) }
    }
  }

  Grouping {
    families: sections.flat_map(section => section.grouping.families),
    unassigned: sections.flat_map(section => section.grouping.unassigned),
  }
}

// How many readings each name has over all the sections. A name first appears after the lower ones,
// so they're in order.
pub fn readings_by_name(sections: [Section]) -> Map<Int, Int> {
  var counts = Map<Int, Int>()
  for section in sections {
    for family in section.grouping.families {
      counts.get_or_insert(family.number, 0) += family.members.size
    }
  }

  counts
}
