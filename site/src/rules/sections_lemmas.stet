// A stretch is grouped by its own positions, which are then turned into the survey's. This lemma
// shows that this loses and repeats no reading.
part of sections

proof fn moving_keeps_listings(
  grouping: Grouping,
  alone: Grouping,
  positions: [Size],
  position: Size,
) {
  require is_rising(positions), is_same_but_for_names(grouping, alone, positions)
  require alone.unassigned.all(at => at < positions.size)
  require every family in alone.families { family.members.all(at => at < positions.size) }
  claim times_listed(grouping, position)
    == if positions.find(position) is some(own) { times_listed(alone, own) } else { 0 }

  if positions.find(position) is some(own) {
    prove every i, family in grouping.families {
      family.members.count(member => member == position)
        == alone.families[i].members.count(member => member == own)
    }
  }
}
