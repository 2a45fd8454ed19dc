// Suggests a notebook's convention. A suggestion does nothing until a person confirms it.
import ./cones { nearest_center }
import ./families { Family }
import ./notation { Convention }
import ./notebook { Entry, Notebook }
import ./plane { Plane }
import ./settings { Reach }
import ./sphere { pole_of }

pub type Evidence = has_sides | reads_most | matches_families

// `count` is how many readings bear the evidence out, and `accepted` is what confirming would give.
pub data Suggestion {
  convention: Convention,
  evidence: Evidence,
  count: Int,
  accepted: List<Entry>,
}

// `families` are those of the other notebooks, in every stretch. Bare numbers fit three conventions
// equally well, so without any families to compare them to, there's usually nothing to suggest.
pub fn suggest(notebook: Notebook, families: [Family], reach: Reach) -> Suggestion? {
  total = notebook.entries().size
  centers = families.map(family => pole_of(family.summary.average))

  sided = trial(notebook, :lettered, :has_sides, has_side)
  rivals = Convention.all.filter(convention => not convention.gives_strike())
  if 2 * sided.count > total and rivals.all(rival => sides_rule_out(rival, notebook)) {
    return sided
  }

  readable = Convention.all.map(convention => trial(notebook, convention, :reads_most, _ => true))
  matching = Convention.all.map(
    convention => trial(
      notebook,
      convention,
      :matches_families,
      plane => nearest_center(pole_of(plane), centers, reach) is not none,
    )
  )
  clear_winner(readable, total) else clear_winner(matching, total)
}

// An upright or a flat plane is accepted without letters, so it's no sign of them.
fn has_side(plane: Plane) -> Bool { 0 < plane.dip < 90 }

// Loose letters, as in "135/60S", can fit a dip direction as well as a strike's side. So a quarter
// of the readings have to have a side that doesn't fit the rival.
fn sides_rule_out(rival: Convention, notebook: Notebook) -> Bool {
  as_strikes = Notebook { ..notebook, convention: :lettered }.entries()
  var count = 0
  for at, entry in (Notebook { ..notebook, convention: rival }).entries() {
    if entry.plane() is none and as_strikes[at].plane() is some(plane) and has_side(plane) {
      count += 1
    }
  }

  4 * count >= as_strikes.size
}

// Reads the notebook by one convention, and counts the planes that support it.
fn trial(
  notebook: Notebook,
  convention: Convention,
  evidence: Evidence,
  supports: fn(Plane) -> Bool,
) -> Suggestion {
  accepted =
    Notebook { ..notebook, convention }.entries().filter(entry => entry.plane() is not none)
  count = accepted.filter_map(entry => entry.plane()).count(supports)
  Suggestion { convention, evidence, count, accepted }
}

// A trial wins if most readings support it, and it leads by a quarter of them, and by at least two.
fn clear_winner(trials: [Suggestion], total: Int) -> Suggestion? {
  [best, second, ..] = trials.sorted_by(trial => -trial.count) else return none
  lead = best.count - second.count
  if 2 * best.count > total and lead >= 2 and 4 * lead >= total { best } else { none }
}
