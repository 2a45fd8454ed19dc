// The versions that the whole survey has had, for the Undo and Redo buttons.
import extra/undo
import ./survey { Survey }
import ./undo_steps { Direction, most_steps, take_step }

// Changes to one field are one step to undo, unless there's a pause this long between them.
const pause = 2s

// Starting over begins a new edition, whose notebooks aren't the last one's, though their ids are.
data Version { survey: Survey, edition: Int }

pub type SurveyHistory {
  steps: undo.History<Version>,
  pub readonly edition: Int = 0,
  newest_edition: Int = 0,
  last_change: (Text, Moment)? = none,
}

pub fn SurveyHistory.new() -> SurveyHistory {
  SurveyHistory { steps: undo.History.new(max_steps: most_steps) }
}

pub fn SurveyHistory.has_step(self, direction: Direction) -> Bool {
  if direction == :back { @steps.can_undo() } else { @steps.can_redo() }
}

// Records a change that's a step of its own.
pub fn SurveyHistory.record(edit self, before: Survey) {
  @steps.record(Version { survey: before, edition: @edition })
  @last_change = none
}

// Records a change to a field, and returns whether it continues the step before.
pub fn SurveyHistory.record_in(edit self, field: Str, before: Survey, now: Moment) -> Bool {
  continues =
    @last_change is some((last_field, time)) and last_field == field and now - time < pause
  if not continues { @record(before) }
  if not field.is_empty() { @last_change = (Text(field), now) }
  continues
}

// An edition that was undone may still be redone, so its number isn't used again.
pub fn SurveyHistory.begin_edition(edit self) {
  @newest_edition += 1
  @edition = @newest_edition
}

// The survey that's one step from the current one, if there is one.
pub fn SurveyHistory.step(edit self, direction: Direction, current: Survey) -> Survey? {
  var version = Version { survey: current, edition: @edition }
  if not take_step(edit @steps, direction, edit version) { return none }
  (@edition, @last_change) = (version.edition, none)
  version.survey
}
