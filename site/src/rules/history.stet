// Keeps the survey's history and its notebooks' in step. To each, a step in the other is one more
// change.
import ./survey { Survey }
import ./survey_history { SurveyHistory }
import ./text_history { TextHistories }
import ./undo_steps { Direction }

pub type History { surveys: SurveyHistory, texts: TextHistories }

pub fn History.new() -> History { History { surveys: SurveyHistory(), texts: TextHistories() } }

pub fn History.has_step(self, direction: Direction) -> Bool { @surveys.has_step(direction) }

// `field` is empty unless the change is of a kind that comes in bursts.
pub fn History.record(edit self, before: Survey, after: Survey, field: Str, now: Moment) {
  if after == before { return }
  continues = @surveys.record_in(field, before, now)
  @texts.record(before.notebooks, after.notebooks, continues)
}

// A notebook's texts never pass from one edition to another.
pub fn History.begin_edition(edit self) {
  @surveys.begin_edition()
  @texts = TextHistories()
}

// The survey that Undo or Redo gives, if there's a step that way.
pub fn History.step(edit self, direction: Direction, current: Survey) -> Survey? {
  edition = @surveys.edition
  survey = try @surveys.step(direction, current)
  if @surveys.edition == edition {
    @texts.record(current.notebooks, survey.notebooks, false)
  } else {
    @texts = TextHistories()
  }

  survey
}

// The text that the keys in a notebook's readings give, if there's a step that way.
pub fn History.step_text(edit self, direction: Direction, current: Survey, id: Int) -> Text? {
  text = try @texts.step(direction, try current.notebooks.first_where(it => it.id == id))
  @surveys.record(current)
  text
}
