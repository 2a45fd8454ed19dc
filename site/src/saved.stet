// The survey as it's saved in the browser, with Undo and Redo.
import storage
import extra/undo
import ./example/example { example_survey }
import ./rules/survey { Survey }
import ./rules/text_history { Direction, TextHistory, up_to_change }

// Changes to one field are one step to undo, unless there's a pause this long between them.
const pause = 2s

// Starting over begins a new edition, whose notebooks aren't the last one's, though their ids are.
data Version { survey: Survey, edition: Int }

var history = undo.History<Version>.new(max_steps: 200)
var edition = 0
var last_change: (Text, Moment)? = none

// The keys in a notebook's readings undo only its text, so each id has a history of its own too.
var text_histories = Map<Int, TextHistory>()

// Undo mustn't erase what was done in another tab.
live slot =
  storage.slot("survey", example_survey(), area: :unsent, on.outside_change: forget_history())

pub live current = @slot.value
pub live is_unreadable = @slot.is_unreadable
pub live can_undo = @history.can_undo()
pub live can_redo = @history.can_redo()

// Pass a `field` for a change that comes in bursts, as typing does.
pub fn change(make_change: pure fn(edit Survey), field: Str = "") {
  before = copy @current
  @slot.change(make_change)
  if @current == before { return }

  now = Clock.now()
  continues =
    @last_change is some((last_field, time)) and last_field == field and now - time < pause
  if not continues {
    @history.record(Version { survey: before, edition: @edition })
  }

  @last_change = if field.is_empty() { none } else { (Text(field), now) }
  record_texts(before, continues)
}

pub fn start_over(fresh: Survey) {
  change(survey => survey = copy fresh)
  begin_edition(@edition + 1)
}

pub fn step(direction: Direction) {
  before = copy @current
  var version = Version { survey: before, edition: @edition }
  has_step = match direction {
    :back => @history.undo(edit version)
    :forward => @history.redo(edit version)
  }

  if not has_step { return }
  @slot.set(version.survey)
  @last_change = none
  if version.edition == @edition {
    record_texts(before, false)
  } else {
    begin_edition(version.edition)
  }
}

// Undoes or redoes a change to one notebook's text, and returns the text before the caret. To the
// survey's own Undo, that's one more change.
pub fn step_text(id: Int, direction: Direction) -> Text? {
  before = copy @current
  was = (try before.notebooks.first_where(it => it.id == id)).text
  var text = copy was
  if not @text_histories.get_or_insert(id, TextHistory()).step(direction, edit text) { return none }
  @slot.change(survey => survey.change_notebook(id, it => it.text = copy text))
  @history.record(Version { survey: before, edition: @edition })
  @last_change = none
  up_to_change(was, text)
}

fn record_texts(before: Survey, continues: Bool) {
  notebooks = @current.notebooks
  @text_histories.retain((id, _) => notebooks.any(it => it.id == id))
  for notebook in notebooks {
    was = before.notebooks.first_where(it => it.id == notebook.id) else continue
    if was.text != notebook.text {
      edit steps = @text_histories.get_or_insert(notebook.id, TextHistory())
      steps.record(was.text, notebook.text, continues)
    }
  }
}

fn begin_edition(number: Int) {
  @edition = number
  @text_histories.clear()
}

fn forget_history() {
  @history.clear()
  @text_histories.clear()
  @last_change = none
}
