// Everything that a person has entered. All else on the page is worked out from this.
import json { Json }
import ./angles { Azimuth }
import ./notebook { Entry, Notebook, is_entry_of }
import ./settings { Settings }
import ./stretches { Stretches }

// `heading` is for the readings that are in no stretch.
pub data Survey {
  notebooks: List<Notebook> = [],
  heading: Azimuth = 0,
  stretches: Stretches = Stretches(),
  settings: Settings = Settings {},
  next_id: Int = 1,
}

pub Survey is Json

// A survey with one blank notebook, ready to paste into.
pub fn blank_survey() -> Survey {
  var survey = Survey {}
  survey.add_notebook()
  survey
}

pub fn Survey.add_notebook(edit self, name: Str? = none, text: Str = "") {
  id = @next_id
  @notebooks.push(Notebook { id, name: name else "Notebook {id}", text })
  @next_id += 1
}

pub fn Survey.change_notebook(edit self, id: Int, make_change: fn(edit Notebook)) {
  for edit notebook in @notebooks {
    if notebook.id == id { make_change(edit notebook) }
  }
}

pub fn Survey.remove_notebook(edit self, id: Int) {
  @notebooks.retain(notebook => notebook.id != id)
}

pub fn entries_in(notebooks: [Notebook]) -> List<Entry> {
  // No notebook's lines are lost or repeated, and none is read by another notebook's settings.
  claim result.size == notebooks.sum(notebook => notebook.entries().size)
  claim every notebook in notebooks {
    every entry in notebook.entries() { result.has(entry) }
  }

  claim every entry in result {
    any notebook in notebooks { is_entry_of(notebook, entry) }
  }

  notebooks.flat_map(notebook => notebook.entries())
}

test "a removed notebook's id isn't used again" {
  var survey = blank_survey()
  survey.add_notebook()
  survey.remove_notebook(2)
  survey.add_notebook()
  expect survey.notebooks.map(notebook => notebook.name) == ["Notebook 1", "Notebook 3"]
}
