// What the survey's history and each notebook's have in common.
import extra/undo

pub const most_steps = 200

pub type Direction = back | forward

// Returns false, and leaves the value alone, if there's no step that way.
pub fn take_step<T>(edit steps: undo.History<T>, direction: Direction, edit value: T) -> Bool {
  match direction {
    :back => steps.undo(edit value)
    :forward => steps.redo(edit value)
  }
}
