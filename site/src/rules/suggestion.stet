// Suggests a notebook's convention. A suggestion does nothing until a person confirms it.
import ./clustering { Settings, nearest_center }
import ./families { Family }
import ./notation { Convention }
import ./notebook { Notebook }
import ./plane { Plane }
import ./sphere { pole_of }

pub type Evidence = has_sides | reads_most | matches_families

// `count` is how many readings bear the evidence out, and `planes` is what confirming would give.
pub data Suggestion { convention: Convention, evidence: Evidence, count: Int, planes: List<Plane> }

// `families` are those of the other notebooks. Bare numbers fit three conventions equally well, so
// without any families to compare them to, there's usually nothing to suggest.
pub fn suggest(notebook: Notebook, families: [Family], settings: Settings) -> Suggestion? {
  total = notebook.entries().size
  centers = families.map(family => pole_of(family.summary.average))

  // An upright or a flat plane is accepted without letters, so it's no sign of them.
  sided = trial(notebook, :lettered, :has_sides, plane => 0 < plane.dip < 90)
  if 2 * sided.count > total { return sided }

  readable = Convention.all.map(convention => trial(notebook, convention, :reads_most, _ => true))
  matching = Convention.all.map(
    convention => trial(
      notebook,
      convention,
      :matches_families,
      plane => nearest_center(pole_of(plane), centers, settings) is not none,
    )
  )
  clear_winner(readable, total) else clear_winner(matching, total)
}

// Reads the notebook by one convention, and counts the planes that support it.
fn trial(
  notebook: Notebook,
  convention: Convention,
  evidence: Evidence,
  supports: fn(Plane) -> Bool,
) -> Suggestion {
  planes = Notebook { ..notebook, convention }.entries().filter_map(entry => entry.plane())
  Suggestion { convention, evidence, count: planes.count(supports), planes }
}

// A trial wins if most readings support it, and it leads by a quarter of them, and by at least two.
fn clear_winner(trials: [Suggestion], total: Int) -> Suggestion? {
  [best, second, ..] = trials.sorted_by(trial => -trial.count) else return none
  lead = best.count - second.count
  if 2 * best.count > total and lead >= 2 and 4 * lead >= total { best } else { none }
}
