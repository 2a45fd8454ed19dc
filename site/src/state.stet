// The survey, which is saved in the browser, and everything that follows from it.
import storage
import ./example/example { example_survey }
import ./rules/families { group }
import ./rules/notebook { Entry, Notebook }
import ./rules/suggestion { suggest }
import ./rules/survey { entries_in }

live store = storage.slot("survey", example_survey(), area: :unsent)

pub live notebooks = @store.value.notebooks
pub live settings = @store.value.settings
pub live heading = @store.value.heading

pub live entries = entries_in(@notebooks)
pub live grouping = group(@entries, @settings)
pub live family_numbers = @grouping.numbers(@entries.size)

// The notebook that's open. If it's gone, the first one takes its place.
var chosen_id = 1

pub live open_notebook: Notebook? =
  @notebooks.first_where(it => it.id == @chosen_id) else @notebooks.first()

pub live suggestion = if @open_notebook is some(notebook) and notebook.convention is none {
  suggest(notebook, @grouping.families, @settings)
} else {
  none
}

pub fn choose_notebook(id: Int) { @chosen_id = id }

pub fn notebook_title(id: Int) -> Text {
  @notebooks.first_where(it => it.id == id)?.title() else ""
}

// The id of the entry that someone last asked to see in its notebook.
pub var revealed = ""

// Opens an entry's notebook, with the caret at the end of its line.
pub action reveal_entry(entry: Entry) {
  restart if running

  (@chosen_id, @revealed) = (entry.notebook_id, entry.id())
  await next_draw()
  lines = (@open_notebook else return).text.lines()
  Window.focus("readings")
  Window.place_caret("readings", lines[..min(entry.line, lines.size)].join("\n"))
  Window.scroll_into_view("line-{entry.line}")
  await sleep(3s)
  @revealed = ""
}

pub fn change_notebook(id: Int, make_change: pure fn(edit Notebook)) {
  @store.change(survey => {
    for edit notebook in survey.notebooks {
      if notebook.id == id { make_change(edit notebook) }
    }
  })
}

pub fn add_notebook() { @chosen_id = @store.change(survey => survey.add_notebook()) }

pub fn remove_notebook(id: Int) { @store.change(survey => survey.remove_notebook(id)) }
