// The stretches of the drive, where one is chosen for the plot and the cards.
import ../state

pub view StretchPanel() {
  if not state.is_divided { return }

  <section class="panel" id="stretches" aria-labelledby="stretches-title">
    <header>
      <h2 id="stretches-title">"Stretches"</h2>
      <select
        aria-label="Chosen stretch"
        value={state.chosen_place}
        on.change={state.choose_section(value)}
      >
        for place, section in state.sections key place {
          <option value="{place}">{section.name}</option>
        }
      </select>
    </header>
  </section>
}
