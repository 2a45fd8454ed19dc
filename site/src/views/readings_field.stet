// The field for a notebook's text, which has undo keys of its own in place of the browser's.
import browser
import extra/code_view
import widgets/shortcuts
import ../rules/notebook { Notebook }
import ../rules/text_history { up_to_change }
import ../rules/undo_steps { Direction }
import ../saved
import ../state

pub view ReadingsField(notebook: Notebook) {
  // The field edits a var, which follows the notebook and is copied back to it.
  var text = notebook.text

  task follow_notebook {
    restart on notebook.text

    @text = notebook.text
  }

  task save_text {
    restart on @text

    typed = @text
    if typed != notebook.text {
      state.change_notebook(notebook.id, it => it.text = copy typed, field: "text")
    }
  }

  <code_view.CodeField
    id="readings"
    aria-label="Readings"
    indent={"\t"}
    placeholder={placeholder}
    value={edit @text}
    on.keydown={
      direction = asked_by_keys(shortcuts.keys_of(event) else return) else return
      event.prevent_default()
      step(direction)
    }
    on.beforeinput={
      // The browser's own steps no longer fit once a button has rewritten a line. It offers
      // them from its menus, and even for the keys in another field, which mustn't change this
      // one.
      input = browser.event_of(event.handle)?.as<InputEvent>() else return
      direction = asked_by_input(input.input_type) else return
      input.prevent_default()
      if document.active_element?.id == "readings" { step(direction) }
    }
  />
}

// Undoes or redoes a change to the open notebook's text, and shows where that was.
fn step(direction: Direction) {
  notebook = copy (state.open_notebook else return)
  text = saved.step_text(notebook.id, direction) else return
  before_caret = up_to_change(notebook.text, text)
  Window.place_caret("readings", before_caret)
  scroll_near(notebook.id, 1 + before_caret.bytes.count(byte => byte == '\n'))
}

// Only the lines that have results in the ledger can be scrolled to.
fn scroll_near(notebook_id: Int, line: Int) {
  own = state.entries.filter(entry => entry.notebook_id == notebook_id)
  nearest = own.min_by(entry => (entry.line - line).abs()) else return
  Window.scroll_into_view("line-{nearest.line}")
}

table asked_by_keys(keys: Str) -> Direction? {
  "mod+z"                  => :back
  "mod+shift+z" or "mod+y" => :forward
  else                     => none
}

table asked_by_input(input_type: Str) -> Direction? {
  "historyUndo" => :back
  "historyRedo" => :forward
  else          => none
}

const placeholder = "Paste readings here,\none on each line:\n\n135/60\n140/58 # a note"
