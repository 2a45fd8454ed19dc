// The three sliders that shape the families.
import json { Json }

pub const narrowest_reach = 5
pub const widest_reach = 40
pub const smallest_size = 2
pub const largest_percent = 25

// The widest angle between a family's average and one of its poles, in degrees.
pub type Reach = Int where narrowest_reach <= it <= widest_reach

pub type FamilySize = Int where it >= smallest_size
pub type LeastPercent = Int where 0 <= it <= largest_percent

// A family has at least `least_size` poles, and at least `least_percent` of all that are grouped,
// which the page calls its share. Each is within `reach` of their average.
pub data Settings { reach: Reach = 20, least_size: FamilySize = 5, least_percent: LeastPercent = 0 }

// Saved surveys have the reach under its first name.
pub Settings is Json { reach as "cone" }

// How many readings a family takes, where this many are accepted.
pub fn Settings.least_among(self, accepted: Size) -> FamilySize {
  // It's enough for both sliders, and one fewer wouldn't be.
  claim result >= @least_size and 100 * result >= @least_percent * accepted
  claim result == @least_size or 100 * (result - 1) < @least_percent * accepted
  claim @least_percent > 0 or result == @least_size

  max(@least_size, (@least_percent * accepted).ceil_div(100))
}
