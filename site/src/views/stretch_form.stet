// Where a stretch is added or changed.
import widgets/dialog
import ../rules/angles { Azimuth }
import ../rules/chainage { chainage_text, read_chainage }
import ../rules/stretches { Stretch }
import ../state
import ../wording { not_a_chainage, refusal_text }
import ./drive_chart

// With no `stretch`, it adds one, which starts out where the last one ends.
pub view StretchForm(stretch: Stretch?, on.close) {
  var from = (stretch?.from else state.stretches.all.last()?.to).map(chainage_text) else ""
  var to = stretch.map(it => chainage_text(it.to)) else ""
  var heading: Azimuth? = state.heading
  var problem = ""

  fn save() {
    entered = Stretch {
      id: stretch?.id else state.stretches.unused_id(),
      from: read_chainage(@from) else return refuse(not_a_chainage("From")),
      to: read_chainage(@to) else return refuse(not_a_chainage("To")),
      heading: @heading else return refuse("Enter a heading from 0 to 359.99."),
    }

    if state.stretches.refusal(entered) is some(reason) { return refuse(refusal_text(reason)) }
    state.put_stretch(entered)
    drive_chart.show_chosen()
    on.close()
  }

  fn refuse(reason: Str) { @problem = reason }

  <dialog.Dialog aria-labelledby="stretch-form" on.close={on.close()}>
    <form on.submit={save()} on.input={@problem = ""}>
      <h2 id="stretch-form">
        if stretch is some(old_one) { "Change {old_one.label()}" } else { "New stretch" }
      </h2>
      <p class="muted">
        "It has the readings from its From up to, but not including, its To. Write each as a chainage, such as 1240 or 1+240.5."
      </p>
      <div class="fields">
        <label>"From" <input autocomplete="off" value={edit @from}/></label>
        <label>"To" <input autocomplete="off" value={edit @to}/></label>
        <label>"Heading, °" <input inputmode="decimal" value={edit @heading}/></label>
      </div>
      if not @problem.is_empty() { <p class="alert danger" role="alert">{@problem}</p> }
      <footer>
        <button type="button" on.click={on.close()}>"Cancel"</button>
        <button class="primary">"Save"</button>
      </footer>
    </form>
  </dialog.Dialog>
}
