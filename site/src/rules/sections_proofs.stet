// The rules about stretches, for the calls that the page makes.
import ./families { Grouping, times_listed }
import ./notebook { Entry }
import ./sections { all_together, divide }
import ./settings { Settings }
import ./stretches { Stretches }

// A reading is in the one stretch that its chainage is in, or else in Elsewhere, and nowhere else.
pub proof fn each_reading_is_in_one_section(
  entries: [Entry],
  stretches: Stretches,
  settings: Settings,
  position: Size,
) {
  require position < entries.size

  spec chainage = entries[position].chainage
  claim if divide(entries, stretches, settings) returns sections {
    (any section in sections { section.positions.has(position) })
      and every section in sections {
        section.positions.has(position) == match section.stretch {
          some(stretch) => chainage is some(meters) and stretch.from <= meters < stretch.to
          none => not stretches.all.any(stretch => stretch.has(chainage))
        }
      }
      and every later, section in sections {
        every other in sections[..later] {
          not (section.positions.has(position) and other.positions.has(position))
        }
      }
  }

  if divide(entries, stretches, settings) returns sections {
    prove sections[stretches.index_of(chainage)].positions.has(position)
  }
}

// The name beside a reading is that of the family that lists it, in whichever stretch, and of no
// other. An accepted reading has none only if it's unassigned, and any other line has none.
pub proof fn each_reading_shows_its_name(
  entries: [Entry],
  stretches: Stretches,
  settings: Settings,
  position: Size,
) {
  require position < entries.size

  claim if divide(entries, stretches, settings) returns sections
      and all_together(sections) returns whole
      and whole.numbers(entries.size) returns numbers {
    own = sections[stretches.index_of(entries[position].chainage)].grouping
    is_accepted = entries[position].outcome is :accepted(_)
    (every family in own.families {
      family.members.has(position) == (numbers[position] == family.number)
    })
      and own.unassigned.has(position) == (is_accepted and numbers[position] is none)
      and (numbers[position] is not some(number)
        or (is_accepted and own.families.any(family => family.number == number)))
  }

  if divide(entries, stretches, settings) returns sections {
    spec index = stretches.index_of(entries[position].chainage)
    listings(sections[index].grouping, position)
    prove every at, section in sections {
      every family in section.grouping.families { at == index or not family.members.has(position) }
    } by {
      listings(section.grouping, position)
    }
  }
}

// What the count of an entry's listings says about which lists have it.
proof fn listings(grouping: Grouping, position: Size) {
  spec times = times_listed(grouping, position)
  spec is_in_a_family = any family in grouping.families { family.members.has(position) }

  claim (times > 0) == (is_in_a_family or grouping.unassigned.has(position))
  claim if is_in_a_family and grouping.unassigned.has(position) { times > 1 }
  claim every later, family in grouping.families {
    every other in grouping.families[..later] {
      if family.members.has(position) and other.members.has(position) { times > 1 }
    }
  }
}
