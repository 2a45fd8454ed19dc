// The made-up survey that a first visit shows. Its crews measured the same four families.
import ../rules/notebook { Notebook }
import ../rules/survey { Survey }

const day_shift: Str = embed "day_shift.txt"
const night_shift: Str = embed "night_shift.txt"
const consultant: Str = embed "consultant.txt"
const loose_pages: Str = embed "loose_pages.txt"

pub fn example_survey() -> Survey {
  Survey {
    notebooks: [
      Notebook {
        id: 1,
        name: "Day shift",
        text: day_shift,
        convention: :direction_dip,
        declination: 3.5,
      },
      Notebook {
        id: 2,
        name: "Équipe de nuit",
        text: night_shift,
        convention: :lettered,
        letter_o: :west,
        declination: 3.5,
      },
      Notebook { id: 3, name: "Consultant", text: consultant, convention: :right_hand },
      Notebook { id: 4, name: "Loose pages", text: loose_pages, declination: 3.5 },
    ],
    heading: 148,
    next_id: 5,
  }
}

// Whether a notebook is one of the example's, which mustn't be mistaken for real measurements.
pub fn is_made_up(notebook: Notebook) -> Bool {
  [day_shift, night_shift, consultant, loose_pages].any(text => text == notebook.text)
}
