// The search works on sorted poles, and a family lists positions among the entries. These lemmas
// show that both come to the same readings.
part of families

spec fn is_before(a: Plane, b: Plane) -> Bool { (a.direction, a.dip) < (b.direction, b.dip) }

proof fn sorting_commutes(planes: [Plane], keep: fn(Plane) -> Bool) {
  claim identical(in_order(planes).filter(keep), in_order(planes.filter(keep)))

  permutation_filter(in_order(planes), planes, keep)
  prove is_permutation(in_order(planes).filter(keep), in_order(planes.filter(keep)))
  prove in_order(planes).filter(keep).sorted(is_before)
  permutation_sorted(in_order(planes).filter(keep), in_order(planes.filter(keep)), is_before)
}

proof fn filtering_poles(planes: [Plane], keep: fn(Vector) -> Bool) {
  claim identical(
    planes.map(pole_of).filter(keep),
    planes.filter(plane => keep(pole_of(plane))).map(pole_of),
  )
}

proof fn members_have_the_nearest_planes(
  entries: [Entry],
  memberships: [Membership],
  centers: [Vector],
  reach: Reach,
  at: Size,
  count: Size,
) {
  require memberships.size == entries.size, count <= entries.size
  require every position, entry in entries {
    memberships[position] == membership_of(entry, centers, reach)
  }

  spec members = range_list(0, count).filter(position => memberships[position] == :family(at))
  spec planes = members.filter_map(member => entries.get(member)?.plane())
  claim planes.size == members.size
  claim identical(
    planes,
    entries[..count]
      .filter_map(entry => entry.plane())
      .filter(plane => nearest_center(pole_of(plane), centers, reach) == at),
  )

  if count > 0 {
    members_have_the_nearest_planes(entries, memberships, centers, reach, at, count - 1)
  }
}

proof fn family_has_the_nearest_poles(
  entries: [Entry],
  memberships: [Membership],
  centers: [Vector],
  reach: Reach,
  at: Size,
  members: [Size],
) {
  require memberships.size == entries.size
  require every position, entry in entries {
    memberships[position] == membership_of(entry, centers, reach)
  }

  require members
    == range_list(0, memberships.size).filter(position => memberships[position] == :family(at))

  spec accepted = entries.filter_map(entry => entry.plane())
  spec own_poles = poles_nearest(at, centers, sorted_poles(accepted), reach)
  claim own_poles.size == members.size
  claim identical(
    own_poles,
    sorted_poles(members.filter_map(member => entries.get(member)?.plane())),
  )

  members_have_the_nearest_planes(entries, memberships, centers, reach, at, entries.size)
  sorting_commutes(accepted, plane => nearest_center(pole_of(plane), centers, reach) == at)
  filtering_poles(in_order(accepted), pole => nearest_center(pole, centers, reach) == at)
  spec own = accepted.filter(plane => nearest_center(pole_of(plane), centers, reach) == at)
  prove identical(own, members.filter_map(member => entries.get(member)?.plane()))
  prove identical(own_poles, in_order(own).map(pole_of))
}
