// The stretches of the drive, where one is chosen for the plot and the cards.
import icons { Icon }
import widgets/toasts
import ../rules/stretches { Stretch }
import ../state
import ./drive_chart { DriveChart }
import ./stretch_form { StretchForm }

type Form = closed | adding | changing(Stretch)

pub view StretchPanel() {
  var form = Form.closed

  <section class="panel" id="stretches" aria-labelledby="stretches-title" tabindex="-1">
    <header>
      <h2 id="stretches-title">"Stretches"</h2>
      if state.is_divided {
        <div class="chosen">
          <select
            aria-label="Chosen stretch"
            value={state.chosen_index}
            on.change={drive_chart.choose(value)}
          >
            for index, section in state.sections key index {
              <option value="{index}">{section.name}</option>
            }
          </select>
          <button
            class="ghost icon"
            aria-label="Change this stretch"
            data-tip="Change this stretch"
            disabled={state.chosen.stretch is none}
            on.click={@form = :changing(state.chosen.stretch else return)}
          >
            <Icon name={icons.pencil}/>
          </button>
          // Each stretch has its own button, so a second press can't remove the one that's chosen
          // next.
          <button
            key={state.chosen.stretch?.id}
            class="ghost icon"
            aria-label="Remove this stretch"
            data-tip="Remove this stretch"
            disabled={state.chosen.stretch is none}
            on.click={remove(state.chosen.stretch else return)}
          >
            <Icon name={icons.trash_2}/>
          </button>
        </div>
      }
      <button class="ghost small" on.click={@form = :adding}>
        <Icon name={icons.plus}/>"Add a stretch"
      </button>
    </header>
    if state.is_divided {
      <DriveChart/>
    } else {
      <p class="muted">
        "If the drive curves or its rock changes, divide it into stretches, each with its own heading and families. A line such as "
        <code>"@ 1240"</code>
        " in a notebook gives the chainage of the readings under it."
      </p>
    }
  </section>
  match @form {
    :closed => {}
    :adding => <StretchForm key="new" stretch={none} on.close={@form = :closed}/>
    :changing(stretch) => <StretchForm
      key={stretch.id}
      stretch={stretch}
      on.close={@form = :closed}
    />
  }
}

fn remove(stretch: Stretch) {
  toasts.show("Removed {stretch.label()}. Undo brings it back.")
  state.remove_stretch(stretch.id)
}
