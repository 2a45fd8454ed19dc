// A bar that accounts for every reading. Each of its labels leads to those readings.
import ../rules/families { family_name }
import ../rules/sections { readings_by_name }
import ../state
import ./colors { color_of }
import ./reading_table { show_readings }

type Status = family(Int) | unassigned | held | unreadable | waiting

data Segment { key status: Status, count: Int }

live segments: List<Segment> = {
  families = readings_by_name(state.sections)
    .map((number, count) => Segment { status: :family(number), count })
  others = [
    Segment { status: :unassigned, count: state.whole.unassigned.size },
    Segment { status: :held, count: state.entries.count(it => it.outcome is :held(_, _, _)) },
    Segment { status: :unreadable, count: state.entries.count(it => it.outcome is :unreadable(_)) },
    Segment { status: :waiting, count: state.entries.count(it => it.outcome is :waiting) },
  ]

  families + others.filter(segment => segment.count > 0)
}

pub view Tally() {
  <section class="tally" aria-label="Where the readings are">
    <div class="bar" aria-hidden="true">
      for segment in @segments {
        <span
          class="color-{color(segment.status)}"
          data-status={kind(segment.status)}
          style.flex-grow={segment.count}
        ></span>
      }
    </div>
    <div class="labels">
      <strong>{state.entries.size.with_noun("reading", "readings")}</strong>
      for segment in @segments {
        <button
          class="ghost small color-{color(segment.status)}"
          data-status={kind(segment.status)}
          on.click={go_to(segment.status)}
        >
          {label(segment)}
        </button>
      }
    </div>
  </section>
}

fn color(status: Status) -> Int {
  if status is :family(number) { color_of(number) } else { 0 }
}

table kind(status: Status) -> Literal {
  :family(_)  => "family"
  :unassigned => "unassigned"
  :held       => "held"
  :unreadable => "unreadable"
  :waiting    => "waiting"
}

fn label(segment: Segment) -> Text {
  match segment.status {
    :family(number) => "{segment.count} in {family_name(number)}"
    :unassigned => "{segment.count} unassigned"
    :held => "{segment.count} held for review"
    :unreadable => "{segment.count} unreadable"
    :waiting => "{segment.count} waiting for a convention"
  }
}

fn go_to(status: Status) {
  match status {
    :family(number) => show_readings(family_name(number))
    :unassigned => show_readings("Unassigned")
    :held | :unreadable => Window.scroll_to("review")
    :waiting => {
      entry = state.entries.first_where(it => it.outcome is :waiting) else return
      state.choose_notebook(entry.notebook_id)
      Window.scroll_into_view("notebooks")
    }
  }
}
