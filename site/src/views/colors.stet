// The style sheet has this many colors for families. Any more families use them again.
const color_count = 8

// The number in a family's `color-N` class.
pub fn color_of(family_number: Int) -> Int { (family_number - 1) % color_count + 1 }
