// A notebook's text, with what each line became beside it.
import extra/code_view
import ../rules/notebook { Entry, Notebook }
import ../state
import ../wording { doubt_text, problem_text }
import ./family_tag { FamilyTag }

pub view Ledger(notebook: Notebook) {
  // The field edits a var, which follows the notebook and is copied back to it.
  var text = notebook.text

  task follow_notebook {
    restart on notebook.text

    @text = notebook.text
  }

  task save_text {
    restart on @text

    typed = @text
    if typed != notebook.text {
      state.change_notebook(notebook.id, it => it.text = copy typed, field: "text")
    }
  }

  <div class="ledger">
    <div class="headings" aria-hidden="true">
      <span>"As written"</span><span>"True dip dir. / dip"</span>
    </div>
    <div class="sheet">
      <code_view.CodeField
        id="readings"
        aria-label="Readings"
        indent={"\t"}
        placeholder={placeholder}
        value={edit @text}
      />
      <ol class="results" aria-label="What each line became">
        for position, entry in state.entries if entry.notebook_id == notebook.id key entry.line {
          <Result entry={entry} family={state.family_numbers.get(position) else none}/>
        }
      </ol>
    </div>
  </div>
}

const placeholder = "Paste readings here,\none on each line:\n\n135/60\n140/58 # a note"

view Result(entry: Entry, family: Int?) {
  <li
    id="line-{entry.line}"
    class.revealed={state.revealed == entry.id()}
    style.--line={entry.line}
    value={entry.line}
  >
    match entry.outcome {
      :accepted(plane) => {
        <span>{plane.label()}</span> <FamilyTag number={family}/>
      }
      :held(doubt, _, _) => <span class="held" data-tip={doubt_text(doubt)}>"held for review"</span>
      :unreadable(problem) => <span class="danger" data-tip={problem_text(problem)}>
        "can't be read"
      </span>
      :waiting => <span class="muted">"waiting"</span>
    }
  </li>
}
