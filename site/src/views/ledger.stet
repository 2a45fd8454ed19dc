// A notebook's text, with what each line became beside it.
import browser
import extra/code_view
import widgets/shortcuts
import ../rules/notebook { Entry, Notebook }
import ../rules/text_history { up_to_change }
import ../rules/undo_steps { Direction }
import ../saved
import ../state
import ../wording { doubt_text, problem_text }
import ./family_tag { FamilyTag }

pub view Ledger(notebook: Notebook) {
  // The field edits a var, which follows the notebook and is copied back to it.
  var text = notebook.text

  task follow_notebook {
    restart on notebook.text

    @text = notebook.text
  }

  task save_text {
    restart on @text

    typed = @text
    if typed != notebook.text {
      state.change_notebook(notebook.id, it => it.text = copy typed, field: "text")
    }
  }

  fn step(direction: Direction) {
    was = copy (state.open_notebook else return).text
    before_caret = up_to_change(was, saved.step_text(notebook.id, direction) else return)
    Window.place_caret("readings", before_caret)

    // Only the lines that have results can be scrolled to.
    line = 1 + before_caret.bytes.count(byte => byte == '\n')
    own = state.entries.filter(entry => entry.notebook_id == notebook.id)
    nearest = own.min_by(entry => (entry.line - line).abs()) else return
    Window.scroll_into_view("line-{nearest.line}")
  }

  <div class="ledger">
    <div class="headings" aria-hidden="true">
      <span>"As written"</span><span>"True dip dir. / dip"</span>
    </div>
    <div class="sheet">
      <code_view.CodeField
        id="readings"
        aria-label="Readings"
        indent={"\t"}
        placeholder={placeholder}
        value={edit @text}
        on.keydown={
          direction = asked_by_keys(shortcuts.keys_of(event) else return) else return
          event.prevent_default()
          step(direction)
        }
        on.beforeinput={
          // The browser's own steps no longer fit once a button has rewritten a line. It offers
          // them from its menus, and even for the keys in another field, which mustn't change this
          // one.
          input = browser.event_of(event.handle)?.as<InputEvent>() else return
          direction = asked_by_input(input.input_type) else return
          input.prevent_default()
          if document.active_element?.id == "readings" { step(direction) }
        }
      />
      <ol class="results" aria-label="What each line became">
        for position, entry in state.entries if entry.notebook_id == notebook.id key entry.line {
          <Result entry={entry} family={state.family_numbers.get(position) else none}/>
        }
      </ol>
    </div>
  </div>
}

table asked_by_keys(keys: Str) -> Direction? {
  "mod+z"                  => :back
  "mod+shift+z" or "mod+y" => :forward
  else                     => none
}

table asked_by_input(input_type: Str) -> Direction? {
  "historyUndo" => :back
  "historyRedo" => :forward
  else          => none
}

const placeholder = "Paste readings here,\none on each line:\n\n135/60\n140/58 # a note"

view Result(entry: Entry, family: Int?) {
  <li
    id="line-{entry.line}"
    class.revealed={state.revealed == entry.id()}
    style.--line={entry.line}
    value={entry.line}
  >
    match entry.outcome {
      :accepted(plane) => {
        <span>{plane.label()}</span> <FamilyTag number={family}/>
      }
      :held(doubt, _, _) => <span class="held" data-tip={doubt_text(doubt)}>"held for review"</span>
      :unreadable(problem) => <span class="danger" data-tip={problem_text(problem)}>
        "can't be read"
      </span>
      :waiting => <span class="muted">"waiting"</span>
    }
  </li>
}
