// Gives a family one name along the drive, though each stretch is grouped on its own.
import ./cones { cosine_of, rounding }
import ./settings { Reach }
import ./sphere { Vector, angle_between, closeness }

// A name, and a family that's close enough to take it. Both are positions, counting from 0.
data Pair { name: Size, family: Size, angle: F64 }

// Returns the number of each of a stretch's families, given their averages from the largest down.
// `latest` has the latest average under each name, from F1 on, and is brought up to date.
pub fn name_families(edit latest: List<Vector>, centers: [Vector], reach: Reach) -> List<Int> {
  spec known = (old latest).size

  // Each family gets a name of its own, and is then the latest under it. Other names are left
  // alone.
  claim result.size == centers.size
  claim every later in 0..result.size {
    every earlier in 0..later { result[earlier] != result[later] }
  }

  claim every at, number in result {
    1 <= number <= latest.size and identical(latest[number - 1], centers[at])
  }

  claim latest.size >= known and every name in 0..known {
    result.has(name + 1) or identical(latest[name], (old latest)[name])
  }

  // It takes an old name only from within reach, and a new one only if all of those are taken.
  claim every at, number in result {
    if number <= known {
      closeness((old latest)[number - 1], centers[at]) > cosine_of(F64(reach))
    } else {
      every name in 0..known {
        if closeness((old latest)[name], centers[at]) > cosine_of(F64(reach)) {
          result.has(name + 1)
        }
      }
    }
  }

  // New names are the next unused numbers, in the families' order.
  claim every at, number in result {
    if number > known {
      number == known + 1 + result[..at].count(other => other > known)
    }
  }

  names = take_names(latest, centers, cosine_of(F64(reach)))
  var numbers = List<Int>()
  for at, taken in names {
    invariant numbers.size == at and latest.size == known + numbers.count(other => other > known)
    invariant every i, number in numbers {
      1 <= number <= latest.size
        and identical(latest[number - 1], centers[i])
        and if names[i] is some(name) {
          number == name + 1
        } else {
          number == known + 1 + numbers[..i].count(other => other > known)
        }
    }

    if taken is some(name) { latest[name] = centers[at] } else { latest.push(centers[at]) }
    numbers.push(if taken is some(name) { name + 1 } else { latest.size })
  }

  numbers
}

spec fn is_within(pair: Pair, latest: [Vector], centers: [Vector], cosine: F64) -> Bool {
  pair.name < latest.size
    and pair.family < centers.size
    and closeness(latest[pair.name], centers[pair.family]) > cosine
}

// Whether each name that's taken is within reach of its family, and is taken only once.
spec fn are_fit(taken: [Size?], latest: [Vector], centers: [Vector], cosine: F64) -> Bool {
  every family, found in taken {
    if found is some(name) {
      name < latest.size
        and family < centers.size
        and closeness(latest[name], centers[family]) > cosine
        and every earlier in 0..family { taken[earlier] != found }
    }
  }
}

// The name that each family takes, if any, with the closest pairs going first.
fn take_names(latest: [Vector], centers: [Vector], cosine: F64) -> List<Size?> {
  claim result.size == centers.size and are_fit(result, latest, centers, cosine)
  claim every family, found in result {
    every name in 0..latest.size {
      if found is none and closeness(latest[name], centers[family]) > cosine {
        result.has(some(name))
      }
    }
  }

  var taken = List<Size?>.filled(centers.size, none)
  var pairs = pairs_within(latest, centers, cosine)
  while closest(pairs) is some(pair) {
    invariant every other in pairs {
      is_within(other, latest, centers, cosine)
        and taken[other.family] is none
        and not taken.has(some(other.name))
    }

    invariant every family, found in taken {
      every name in 0..latest.size {
        if found is none and closeness(latest[name], centers[family]) > cosine {
          taken.has(some(name)) or pairs.any(other => other.name == name and other.family == family)
        }
      }
    }

    taken[pair.family] = pair.name
    pairs.retain(other => other.name != pair.name and other.family != pair.family)
  }

  taken
}

// They're listed by name and then by family, which is the order that settles a tie.
fn pairs_within(latest: [Vector], centers: [Vector], cosine: F64) -> List<Pair> {
  claim every pair in result { is_within(pair, latest, centers, cosine) }
  claim every name in 0..latest.size {
    every family in 0..centers.size {
      if closeness(latest[name], centers[family]) > cosine {
        result.any(pair => pair.name == name and pair.family == family)
      }
    }
  }

  var pairs = List<Pair>()
  for name, average in latest {
    for family, center in centers {
      if closeness(average, center) > cosine {
        pairs.push(Pair { name, family, angle: angle_between(average, center) })
      }
    }
  }

  pairs
}

// Whole-degree readings give exact ties, which the rounding of floats mustn't settle.
fn closest(pairs: [Pair]) -> Pair? {
  claim if result is some(pair) {
    pairs.any(it => it.name == pair.name and it.family == pair.family)
  } else {
    pairs.is_empty()
  }

  var best = try pairs.first()
  for pair in pairs {
    if pair.angle < best.angle - rounding { best = pair }
  }

  best
}
