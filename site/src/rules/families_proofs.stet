// The brief's rules about families, for the calls that the page makes.
import ./clustering { in_order }
import ./families { Grouping, count_accepted, group, times_listed }
import ./notebook { Entry }
import ./settings { Settings }

// The number beside a reading is that of the family that lists it, and of no other. An accepted
// reading has none only if it's in the unassigned list, and any other line has none.
pub proof fn each_reading_shows_its_family(entries: [Entry], settings: Settings, position: Size) {
  require position < entries.size

  claim if group(entries, settings) returns grouping
      and grouping.numbers(entries.size) returns numbers {
    shown = numbers[position]
    is_accepted = entries[position].outcome is :accepted(_)
    (every family in grouping.families { family.members.has(position) == (shown == family.number) })
      and (shown is not some(number) or (is_accepted and 1 <= number <= grouping.families.size))
      and grouping.unassigned.has(position) == (is_accepted and shown is none)
  }

  if group(entries, settings) returns grouping { listings(grouping, position) }
}

// The same planes in any order give the very same averages, whatever else is among the entries.
pub proof fn order_is_ignored(entries: [Entry], shuffled: [Entry], settings: Settings) {
  spec planes = entries.filter_map(entry => entry.plane())
  spec others = shuffled.filter_map(entry => entry.plane())

  require is_permutation(planes, others)

  claim if group(entries, settings) returns first and group(shuffled, settings) returns second {
    identical(first.centers(), second.centers())
  }

  permutation_sorted(
    in_order(planes),
    in_order(others),
    (a, b) => (a.direction, a.dip) < (b.direction, b.dip),
  )
}

// A share groups exactly as the smallest family that it comes to. At 0%, that's the slider's own.
pub proof fn a_share_is_a_smallest_family(entries: [Entry], settings: Settings) {
  spec least_size = settings.least_among(count_accepted(entries))

  claim settings.least_percent > 0 or least_size == settings.least_size
  claim if group(entries, settings) returns by_share
      and group(entries, Settings {
        reach: settings.reach,
        least_size,
        least_percent: 0,
      }) returns by_count {
    identical(by_share, by_count)
  }
}

// What the count of an entry's listings says about which lists have it.
pub proof fn listings(grouping: Grouping, position: Size) {
  spec times = times_listed(grouping, position)
  spec is_in_a_family = any family in grouping.families { family.members.has(position) }

  claim (times > 0) == (is_in_a_family or grouping.unassigned.has(position))
  claim if is_in_a_family and grouping.unassigned.has(position) { times > 1 }
  claim every later, family in grouping.families {
    every other in grouping.families[..later] {
      if family.members.has(position) and other.members.has(position) { times > 1 }
    }
  }
}
