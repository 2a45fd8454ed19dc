// Where a notebook's name and its crew's habits are declared.
import icons { Icon }
import widgets/toasts
import ../rules/notation { Convention }
import ../rules/notebook { Notebook }
import ../state
import ../wording { convention_hint, convention_name, convention_sample }

pub view NotebookSettings(notebook: Notebook) {
  live asks_about_o = notebook.letter_o != :unknown
    or state.entries.any(
      it => it.notebook_id == notebook.id and it.outcome == :unreadable(:unknown_o)
    )

  <div class="settings">
    <div class="name">
      <input
        aria-label="Notebook's name"
        value={notebook.name}
        on.input={state.change_notebook(notebook.id, it => it.name = copy value, field: "name")}
      />
      <button
        class="ghost icon"
        aria-label="Remove {notebook.title()}"
        data-tip="Remove this notebook"
        on.click={remove(notebook)}
      >
        <Icon name={icons.trash_2}/>
      </button>
    </div>
    <fieldset>
      <legend>"Convention"</legend>
      for convention in Convention.all {
        <ConventionChoice notebook={notebook} convention={convention}/>
      }
    </fieldset>
    <div class="pair">
      <label data-tip="The magnetic declination, which is added to every bearing. West is negative. Enter 0 if the compass was set to true north.">
        "Declination, °E"
        <input
          value={notebook.declination}
          on.change={state.change_notebook(notebook.id, it => it.declination = value)}
        />
      </label>
      <label>
        "Unit"
        <select
          value={notebook.unit}
          on.change={state.change_notebook(notebook.id, it => it.unit = value)}
        >
          <option value="degrees">"Degrees"</option>
          <option value="gon">"Gon (400)"</option>
        </select>
      </label>
    </div>
    if @asks_about_o {
      <label>
        "The letter O means"
        <select
          value={notebook.letter_o}
          on.change={state.change_notebook(notebook.id, it => it.letter_o = value)}
        >
          <option value="unknown" disabled>"Choose…"</option>
          <option value="east">"East (Ost)"</option>
          <option value="west">"West (ouest, ovest)"</option>
        </select>
      </label>
    }
  </div>
}

fn remove(notebook: Notebook) {
  toasts.show("Removed “{notebook.title()}”. Undo brings it back.")
  state.remove_notebook(notebook.id)
}

view ConventionChoice(notebook: Notebook, convention: Convention) {
  <label class="convention">
    <input
      type="radio"
      name="convention"
      aria-label={convention_name(convention)}
      checked={notebook.convention == convention}
      on.change={state.change_notebook(notebook.id, it => it.convention = convention)}
    />
    <span>
      {convention_name(convention)}
      <small><code>{convention_sample(convention)}</code>" {convention_hint(convention)}"</small>
    </span>
  </label>
}
