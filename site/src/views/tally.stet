// A bar that accounts for every reading. Each of its labels leads to those readings.
import ../rules/families { family_name }
import ../rules/sections { readings_by_name }
import ../state
import ./colors { color_of }
import ./reading_table { show_readings }

type Place = family(Int) | unassigned | held | unreadable | waiting

data Share { key place: Place, count: Int }

live shares: List<Share> = {
  families =
    readings_by_name(state.sections).map((number, count) => Share { place: :family(number), count })
  others = [
    Share { place: :unassigned, count: state.whole.unassigned.size },
    Share { place: :held, count: state.entries.count(it => it.outcome is :held(_, _, _)) },
    Share { place: :unreadable, count: state.entries.count(it => it.outcome is :unreadable(_)) },
    Share { place: :waiting, count: state.entries.count(it => it.outcome is :waiting) },
  ]

  families + others.filter(share => share.count > 0)
}

pub view Tally() {
  <section class="tally" aria-label="Where the readings are">
    <div class="bar" aria-hidden="true">
      for share in @shares {
        <span
          class="color-{color(share.place)}"
          data-place={kind(share.place)}
          style.flex-grow={share.count}
        ></span>
      }
    </div>
    <div class="labels">
      <strong>{state.entries.size.with_noun("reading", "readings")}</strong>
      for share in @shares {
        <button
          class="ghost small color-{color(share.place)}"
          data-place={kind(share.place)}
          on.click={go_to(share.place)}
        >
          {label(share)}
        </button>
      }
    </div>
  </section>
}

fn color(place: Place) -> Int {
  if place is :family(number) { color_of(number) } else { 0 }
}

table kind(place: Place) -> Literal {
  :family(_)  => "family"
  :unassigned => "unassigned"
  :held       => "held"
  :unreadable => "unreadable"
  :waiting    => "waiting"
}

fn label(share: Share) -> Text {
  match share.place {
    :family(number) => "{share.count} in {family_name(number)}"
    :unassigned => "{share.count} unassigned"
    :held => "{share.count} held for review"
    :unreadable => "{share.count} unreadable"
    :waiting => "{share.count} waiting for a convention"
  }
}

fn go_to(place: Place) {
  match place {
    :family(number) => show_readings(family_name(number))
    :unassigned => show_readings("Unassigned")
    :held | :unreadable => Window.scroll_to("review")
    :waiting => {
      entry = state.entries.first_where(it => it.outcome is :waiting) else return
      state.choose_notebook(entry.notebook_id)
      Window.scroll_into_view("notebooks")
    }
  }
}
