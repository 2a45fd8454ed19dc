// The survey as it's saved in the browser, with Undo and Redo.
import storage
import extra/undo
import ./example/example { example_survey }
import ./rules/survey { Survey }

// Changes to one field are one step to undo, unless there's a pause this long between them.
const pause = 2s

var history = undo.History<Survey>.new(max_steps: 200)
var last_change: (Text, Moment)? = none

// Undo mustn't erase what was done in another tab.
live slot =
  storage.slot("survey", example_survey(), area: :unsent, on.outside_change: forget_history())

pub live current = @slot.value
pub live is_unreadable = @slot.is_unreadable
pub live can_undo = @history.can_undo()
pub live can_redo = @history.can_redo()

// Pass a `field` for a change that comes in bursts, as typing does.
pub fn change(make_change: pure fn(edit Survey), field: Str = "") {
  before = copy @current
  @slot.change(make_change)
  if @current == before { return }

  now = Clock.now()
  continues =
    @last_change is some((last_field, time)) and last_field == field and now - time < pause
  if not continues { @history.record(before) }
  @last_change = if field.is_empty() { none } else { (Text(field), now) }
}

pub fn step_back() {
  var survey = copy @current
  if @history.undo(edit survey) { restore(survey) }
}

pub fn step_forward() {
  var survey = copy @current
  if @history.redo(edit survey) { restore(survey) }
}

fn restore(survey: Survey) {
  @slot.set(survey)
  @last_change = none
}

fn forget_history() {
  @history.clear()
  @last_change = none
}
