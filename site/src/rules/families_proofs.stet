// A rule about families that spans two groupings, each made as `divide` makes a section's.
import ./families { count_accepted, group, in_order }
import ./notebook { Entry }
import ./settings { Settings }

// The same planes in any order give the very same averages, whatever else is among the entries.
pub proof fn order_is_ignored(entries: [Entry], shuffled: [Entry], settings: Settings) {
  spec planes = entries.filter_map(entry => entry.plane())
  spec others = shuffled.filter_map(entry => entry.plane())
  spec least_size = settings.least_among(count_accepted(entries))
  spec other_size = settings.least_among(count_accepted(shuffled))

  require is_permutation(planes, others)

  claim if group(entries, settings.reach, least_size) returns first
      and group(shuffled, settings.reach, other_size) returns second {
    identical(first.centers(), second.centers())
  }

  permutation_sorted(
    in_order(planes),
    in_order(others),
    (a, b) => (a.direction, a.dip) < (b.direction, b.dip),
  )
}
