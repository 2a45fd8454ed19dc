// The made-up survey that a first visit shows. Its crews measured the same four families.
import ../rules/notebook { Notebook }
import ../rules/stretches { Stretch, Stretches }
import ../rules/survey { Survey }

const day_shift: Str = embed "day_shift.txt"
const night_shift: Str = embed "night_shift.txt"
const consultant: Str = embed "consultant.txt"
const loose_pages: Str = embed "loose_pages.txt"

// A survey that was saved before there were marks may still have these.
const before_marks = embed "before_marks/"

pub fn example_survey() -> Survey {
  Survey {
    notebooks: [
      Notebook {
        id: 1,
        name: "Day shift",
        text: day_shift,
        convention: :direction_dip,
        declination: 3.5,
      },
      Notebook {
        id: 2,
        name: "Équipe de nuit",
        text: night_shift,
        convention: :lettered,
        letter_o: :west,
        declination: 3.5,
      },
      Notebook { id: 3, name: "Consultant", text: consultant, convention: :right_hand },
      Notebook { id: 4, name: "Loose pages", text: loose_pages, declination: 3.5 },
    ],
    heading: 148,
    stretches: example_stretches(),
    next_id: 5,
  }
}

pub fn example_stretches() -> Stretches {
  var stretches = Stretches()
  stretches.put(Stretch { id: 1, from: 1230, to: 1260, heading: 148 })
  stretches.put(Stretch { id: 2, from: 1260, to: 1300, heading: 118 })
  stretches
}

// Whether a notebook is one of the example's, which mustn't be mistaken for real measurements.
pub fn is_made_up(notebook: Notebook) -> Bool {
  [day_shift, night_shift, consultant, loose_pages].any(text => text == notebook.text)
    or before_marks.any(((_, bytes)) => bytes == notebook.text.bytes)
}
