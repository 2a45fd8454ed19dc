// Everything that follows from the survey, and the changes that the views make to it. Undo and
// Redo are in saved.stet.
import ./report
import ./rules/angles { Azimuth }
import ./rules/notebook { Entry, Notebook }
import ./rules/sections { Section, all_together, divide, headings_of }
import ./rules/settings { FamilySize, LeastPercent, Reach }
import ./rules/stretches { Stretch }
import ./rules/suggestion { suggest }
import ./rules/survey { Survey, entries_in }
import ./saved

pub live notebooks = saved.current.notebooks
pub live settings = saved.current.settings
pub live stretches = saved.current.stretches
pub live is_divided = not @stretches.all.is_empty()

pub live entries = entries_in(@notebooks)
pub live sections = divide(@entries, @stretches, @settings)
pub live whole = all_together(@sections)
pub live family_numbers = @whole.numbers(@entries.size)

type Wanted = first | stretch(id: Int) | elsewhere

// The section that the plot and the cards show. If it's gone, the first one takes its place.
var wanted = Wanted.first

pub live chosen_index: Size = @sections.find_where(it => wanted_for(it) == @wanted) else 0
pub live chosen = @sections[@chosen_index]

fn wanted_for(section: Section) -> Wanted { :stretch(section.stretch?.id else return :elsewhere) }

pub fn choose_section(index: Int) {
  section = @sections.get(index) else return
  (@wanted, @dragged_heading) = (wanted_for(section), none)
}

// While the tunnel is being dragged round the plot, the page shows that heading without saving it.
pub var dragged_heading: Azimuth? = none

pub live headings = {
  var all = headings_of(@sections, saved.current.heading)
  if @dragged_heading is some(dragged) { all[@chosen_index] = dragged }
  all
}

pub live heading = @headings[@chosen_index]
pub live family_rows = report.family_rows(@sections, @headings)

// The notebook that's open. If it's gone, the first one takes its place.
var chosen_id = 1

pub live open_notebook: Notebook? =
  @notebooks.first_where(it => it.id == @chosen_id) else @notebooks.first()

pub live suggestion = if @open_notebook is some(notebook) and notebook.convention is none {
  suggest(notebook, @whole.families, @settings.reach)
} else {
  none
}

// The planes that confirming the suggestion would add to the plot.
pub live preview =
  (@suggestion?.accepted else []).filter(is_on_plot).filter_map(entry => entry.plane())

pub fn is_on_plot(entry: Entry) -> Bool { @stretches.index_of(entry.chainage) == @chosen_index }

pub fn choose_notebook(id: Int) { @chosen_id = id }

fn notebook_title(id: Int) -> Text { @notebooks.first_where(it => it.id == id)?.title() else "" }

// Where an entry was written, as in "Crew, line 8".
pub fn source_of(entry: Entry) -> Text { "{notebook_title(entry.notebook_id)}, line {entry.line}" }

// The family under the pointer, which the plot picks out from the rest.
pub var spotlit: Int? = none

pub fn spotlight(family_number: Int?) { @spotlit = family_number }

// The id of the entry that someone last asked to see in its notebook.
pub var revealed = ""

// Opens an entry's notebook, with the caret at the end of its line.
pub action reveal_entry(entry: Entry) {
  restart if running

  (@chosen_id, @revealed) = (entry.notebook_id, entry.id())
  await next_draw()
  lines = (@open_notebook else return).text.lines()
  Window.focus("readings")
  Window.place_caret("readings", lines[..min(entry.line, lines.size)].join("\n"))
  Window.scroll_into_view("line-{entry.line}")
  await sleep(3s)
  @revealed = ""
}

pub fn start_over(fresh: Survey) {
  saved.start_over(fresh)
  choose_notebook(1)
  choose_section(0)
}

pub fn change_notebook(id: Int, make_change: pure fn(edit Notebook), field: Str = "") {
  saved.change(
    survey => survey.change_notebook(id, make_change),
    field: if field.is_empty() { "" } else { "{field} {id}" },
  )
}

pub fn add_notebook(name: Str? = none, text: Str = "") {
  saved.change(survey => survey.add_notebook(name: name, text: text))
  @chosen_id = saved.current.next_id - 1
}

pub fn remove_notebook(id: Int) { saved.change(survey => survey.remove_notebook(id)) }

pub fn put_stretch(stretch: Stretch) {
  saved.change(survey => survey.stretches.put(stretch))
  @wanted = :stretch(stretch.id)
}

pub fn remove_stretch(id: Int) { saved.change(survey => survey.stretches.remove(id)) }

// Each slider is a field of its own, so that a drag of it is one step to undo.
pub fn set_reach(reach: Reach) {
  saved.change(survey => survey.settings.reach = reach, field: "reach")
}

pub fn set_least_size(size: FamilySize) {
  saved.change(survey => survey.settings.least_size = size, field: "size")
}

pub fn set_least_percent(percent: LeastPercent) {
  saved.change(survey => survey.settings.least_percent = percent, field: "share")
}

pub fn set_heading(direction: Azimuth) {
  if @chosen.stretch?.id is some(id) {
    saved.change(survey => survey.stretches.turn(id, direction))
  } else {
    saved.change(survey => survey.heading = direction)
  }
}

pub fn drag_heading(direction: Azimuth) { @dragged_heading = direction }

pub fn drop_heading() { set_heading(@dragged_heading.take() else return) }

pub fn cancel_drag() { @dragged_heading = none }
