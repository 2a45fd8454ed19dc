// The survey as it's saved in the browser, with Undo and Redo.
import storage
import ./example/example { example_survey }
import ./rules/history { History }
import ./rules/survey { Survey }
import ./rules/undo_steps { Direction }

var history = History()

// Undo mustn't erase what was done in another tab.
live slot =
  storage.slot("survey", example_survey(), area: :unsent, on.outside_change: @history = History())

pub live current = @slot.value
pub live is_unreadable = @slot.is_unreadable
pub live can_undo = @history.has_step(:back)
pub live can_redo = @history.has_step(:forward)

// Pass a `field` for a change that comes in bursts, as typing does.
pub fn change(make_change: pure fn(edit Survey), field: Str = "") {
  before = copy @current
  @slot.change(make_change)
  @history.record(before, @current, field, Clock.now())
}

pub fn start_over(fresh: Survey) {
  change(survey => survey = copy fresh)
  @history.begin_edition()
}

pub fn step(direction: Direction) { @slot.set(@history.step(direction, @current) else return) }

// Undoes or redoes a change to one notebook's text, and returns the text that it then has.
pub fn step_text(id: Int, direction: Direction) -> Text? {
  text = try @history.step_text(direction, @current, id)
  @slot.change(survey => survey.change_notebook(id, it => it.text = copy text))
  text
}
