// A crew's notebook, and what becomes of each of its lines.
import json { Json }
import ./angles { Azimuth, Compass, Turn, nearest_point, turned }
import ./chainage { Chainage, read_mark }
import ./notation { Convention, Doubt, Reading, interpret }
import ./plane { Plane }
import ./shorthand { LetterO, Problem, Style, Unit, note_part, read_line, reading_part }

// `convention` is none until someone declares or confirms it. `declination` is how far east of true
// north the compass pointed.
pub data Notebook {
  key id: Int,
  name: Text,
  text: Text = "",
  convention: Convention? = none,
  unit: Unit = :degrees,
  letter_o: LetterO = :unknown,
  declination: Turn = 0,
}

pub Notebook is Json

// One way to settle a held reading. `side` is by the notebook's north, and `plane` by true north.
// A decision that picks neither side holds a line between both, even if only one `is_offered`.
pub data Choice { side: Compass, plane: Plane, is_offered: Bool = true }

pub type Outcome = accepted(Plane) | held(Doubt, Choice, Choice) | unreadable(Problem) | waiting

// A line that isn't blank, just a note, or a mark that can be read. Lines count from 1.
pub data Entry {
  notebook_id: Int,
  line: Int,
  written: Text,
  note: Text,
  chainage: Chainage?,
  outcome: Outcome,
}

pub fn Entry.id(self) -> Text { "{@notebook_id}:{@line}" }

pub fn Entry.plane(self) -> Plane? {
  if @outcome is :accepted(plane) { plane } else { none }
}

pub fn Notebook.title(self) -> Text {
  if @name.is_blank() { "Notebook {@id}" } else { @name.trim() }
}

// Whether this is what a line means by the notebook's own convention, unit, letter O and north.
pub spec fn is_outcome_of(notebook: Notebook, line: Str, outcome: Outcome) -> Bool {
  if read_mark(line) is not none { return outcome == :unreadable(:not_a_mark) }
  convention = notebook.convention else return outcome == :waiting
  style = Style { convention, unit: notebook.unit, letter_o: notebook.letter_o }
  reading = read_line(line, style) catch problem { return outcome == :unreadable(problem) }
  match interpret(reading, convention) {
    :one(plane) => outcome == :accepted(plane.corrected(notebook.declination))
    :two(doubt, first, second) => outcome == :held(
      doubt,
      Choice {
        side: nearest_point(first),
        plane: Plane(turned(first, notebook.declination), reading.dip),
        is_offered: reading.offers(convention, first),
      },
      Choice {
        side: nearest_point(second),
        plane: Plane(turned(second, notebook.declination), reading.dip),
        is_offered: reading.offers(convention, second),
      },
    )
    :misfit => outcome == :unreadable(:misfit_decision)
  }
}

spec fn needs_an_entry(line: Str) -> Bool {
  not reading_part(line).is_empty() and read_mark(line) is none | some(:unreadable)
}

// What the last of these lines to begin with @ gives, whether or not it can be read.
spec fn chainage_after(lines: [Str]) -> Chainage? {
  last = lines.last() else return none
  if read_mark(last) is some(mark) {
    mark.chainage()
  } else {
    chainage_after(lines[..lines.size - 1])
  }
}

// Whether an entry points at a line of this notebook, and says what that line means.
pub spec fn is_entry_of(notebook: Notebook, entry: Entry) -> Bool {
  line = notebook.text.lines().get(entry.line - 1) else return false
  entry.notebook_id == notebook.id
    and entry.written == reading_part(line)
    and needs_an_entry(line)
    and entry.note == note_part(line)
    and entry.chainage == chainage_after(notebook.text.lines()[..entry.line])
    and is_outcome_of(notebook, line, entry.outcome)
}

pub fn Notebook.entries(self) -> List<Entry> {
  // No line is skipped, and no reading is read until the convention is settled.
  claim result.size == @text.lines().count(needs_an_entry)
  claim if @convention is none {
    result.all(entry => entry.outcome is :waiting | :unreadable(:not_a_mark))
  }

  // Each entry is from a line of its own, which is read by this notebook's settings.
  claim every entry in result { is_entry_of(self, entry) }
  claim every at in 1..result.size { result[at - 1].line < result[at].line }

  var entries = List<Entry>()
  var chainage: Chainage? = none
  for index, line in @text.lines() {
    invariant chainage == chainage_after(@text.lines()[..index])

    if read_mark(line) is some(mark) {
      chainage = mark.chainage()
      if mark != :unreadable { continue }
    }

    written = reading_part(line)
    if written.is_empty() { continue }
    outcome = @outcome_of(line)
    entries.push(Entry {
      notebook_id: @id,
      line: index + 1,
      written,
      note: note_part(line),
      chainage,
      outcome,
    })
  }

  entries
}

fn Notebook.outcome_of(self, line: Str) -> Outcome {
  claim is_outcome_of(self, line, result)

  if read_mark(line) is not none { return :unreadable(:not_a_mark) }
  convention = @convention else return :waiting
  style = Style { convention, unit: @unit, letter_o: @letter_o }
  reading = read_line(line, style) catch problem { return :unreadable(problem) }
  by_true_north(reading, convention, @declination)
}

// North is corrected last, since a crew's letters refer to the north that their compass showed.
fn by_true_north(reading: Reading, convention: Convention, declination: Turn) -> Outcome {
  spec meaning = interpret(reading, convention)
  claim (result is :held(_, _, _)) == (meaning is :two(_, _, _))
  claim if meaning is :one(plane) { result == :accepted(plane.corrected(declination)) }

  match interpret(reading, convention) {
    :one(plane) => :accepted(plane.corrected(declination))
    :two(doubt, first, second) => :held(
      doubt,
      choice(reading, convention, first, declination),
      choice(reading, convention, second, declination),
    )
    :misfit => :unreadable(:misfit_decision)
  }
}

fn choice(
  reading: Reading,
  convention: Convention,
  direction: Azimuth,
  declination: Turn,
) -> Choice {
  claim result.plane == Plane(turned(direction, declination), reading.dip)

  Choice {
    side: nearest_point(direction),
    plane: Plane(direction, reading.dip).corrected(declination),
    is_offered: reading.offers(convention, direction),
  }
}

// Records a reviewer's decision in the entry's line.
pub fn Notebook.decide(edit self, entry: Entry, side: Compass) {
  @rewrite(entry, line => shorthand.with_decision(line, side))
}

pub fn Notebook.remove_decision(edit self, entry: Entry) {
  @rewrite(entry, shorthand.without_decision)
}

// Turns the entry's line into a note, so that it's kept but no longer read.
pub fn Notebook.leave_out(edit self, entry: Entry) {
  @rewrite(entry, line => "# left out: {line.trim()}")
}

// Does nothing if the line has changed since the entry was made from it.
fn Notebook.rewrite(edit self, entry: Entry, change: fn(Str) -> Text) {
  var lines: List<Text> = @text.split('\n').list().map(line => Text(line))
  line = lines.get(entry.line - 1) else return
  if reading_part(line) != entry.written { return }
  lines[entry.line - 1] = change(line)
  @text = lines.join("\n")
}
