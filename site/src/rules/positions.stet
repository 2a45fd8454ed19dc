// Sections and families list their readings by position, so that no entry has to be copied.

pub spec fn is_rising(positions: [Size]) -> Bool {
  every later in 0..positions.size {
    every earlier in 0..later { positions[earlier] < positions[later] }
  }
}

// Where `wanted` is among the items, from the first to the last.
pub fn positions_of<T: Equal>(wanted: T, items: [T]) -> List<Size> {
  claim result == range_list(0, items.size).filter(at => items[at] == wanted)
  claim is_rising(result)
  claim every at, item in items { result.has(at) == (item == wanted) }
  claim every position in 0..items.size {
    result.count(found => found == position) == if items[position] == wanted { 1 } else { 0 }
  }

  var positions = List<Size>()
  for at, item in items {
    invariant every position in 0..items.size {
      positions.count(found => found == position)
        == if position < at and items[position] == wanted { 1 } else { 0 }
    }

    if item == wanted { positions.push(at) }
  }

  positions
}
