// The texts that each notebook has had, for the undo keys in its readings. Each step is a whole
// text, so none can be played onto a text that it wasn't made for.
import extra/undo
import ./notebook { Notebook }
import ./undo_steps { Direction, most_steps, take_step }

pub type TextHistories { by_id: Map<Int, TextHistory> = Map() }

pub fn TextHistories.new() -> TextHistories { TextHistories {} }

// Records each text that has changed, and forgets the notebooks that have gone.
pub fn TextHistories.record(
  edit self,
  before: [Notebook],
  after: [Notebook],
  continues_burst: Bool,
) {
  @by_id.retain((id, _) => after.any(it => it.id == id))
  for notebook in after {
    was = before.first_where(it => it.id == notebook.id) else continue
    if was.text != notebook.text {
      edit history = @by_id.get_or_insert(notebook.id, TextHistory())
      history.record(was.text, notebook.text, continues_burst)
    }
  }
}

// The text that's one step from the notebook's current one, if there is one.
pub fn TextHistories.step(edit self, direction: Direction, notebook: Notebook) -> Text? {
  var text = copy notebook.text
  edit history = @by_id.get_or_insert(notebook.id, TextHistory())
  if history.step(direction, edit text) { text } else { none }
}

type TextHistory { steps: undo.History<Text>, is_typing: Bool = false }

fn TextHistory.new() -> TextHistory {
  TextHistory { steps: undo.History.new(max_steps: most_steps) }
}

// Within a burst of changes, a run of keystrokes is one step, and a paste is a step of its own.
fn TextHistory.record(edit self, before: Str, after: Str, continues_burst: Bool) {
  change = difference(before, after)
  is_keystroke = change.removed <= 1 and change.inserted <= 1
  if not (continues_burst and @is_typing and is_keystroke) { @steps.record(before) }
  @is_typing = change.inserted <= 1
}

// Returns false, and leaves the text alone, if there's no step that way.
fn TextHistory.step(edit self, direction: Direction, edit text: Text) -> Bool {
  @is_typing = false
  take_step(edit @steps, direction, edit text)
}

// The part of `after` up to the end of what changed, which is where the caret belongs.
pub fn up_to_change(before: Str, after: Str) -> Text {
  change = difference(before, after)
  after.chars.list()[..change.start + change.inserted].map(char => "{char}").join("")
}

// The one run of characters that has to be replaced.
data Difference { start: Size, removed: Size, inserted: Size }

fn difference(before: Str, after: Str) -> Difference {
  (was, now) = (before.chars.list(), after.chars.list())
  shorter = min(was.size, now.size)
  var start = 0, tail = 0
  while start < shorter and was[start] == now[start] { start += 1 }
  while tail < shorter and was[was.size - 1 - tail] == now[now.size - 1 - tail] { tail += 1 }

  // Lines often begin alike, so one that came or went fits in several places. Prefer a line's
  // start.
  if start + tail > shorter {
    line_start = now[..start].find_last_where(char => char == '\n').map(at => at + 1) else 0
    if line_start + tail >= shorter { start = line_start }
    tail = shorter - start
  }

  Difference { start, removed: was.size - start - tail, inserted: now.size - start - tail }
}
