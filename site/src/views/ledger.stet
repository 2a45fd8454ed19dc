// A notebook's text, with what each line became beside it.
import ../rules/notebook { Entry, Notebook }
import ../state
import ../wording { doubt_text, problem_text }
import ./family_tag { FamilyTag }
import ./readings_field { ReadingsField }

pub view Ledger(notebook: Notebook) {
  <div class="ledger">
    <div class="headings" aria-hidden="true">
      <span>"As written"</span><span>"True dip dir. / dip"</span>
    </div>
    <div class="sheet">
      <ReadingsField notebook={notebook}/>
      <ol class="results" aria-label="What each line became">
        for position, entry in state.entries if entry.notebook_id == notebook.id key entry.line {
          <Result entry={entry} family={state.family_numbers.get(position) else none}/>
        }
      </ol>
    </div>
  </div>
}

view Result(entry: Entry, family: Int?) {
  <li
    id="line-{entry.line}"
    class.revealed={state.revealed == entry.id()}
    style.--line={entry.line}
    value={entry.line}
  >
    match entry.outcome {
      :accepted(plane) => {
        <span>{plane.label()}</span> <FamilyTag number={family}/>
      }
      :held(doubt, _, _) => <span class="held" data-tip={doubt_text(doubt)}>"held for review"</span>
      :unreadable(problem) => <span class="danger" data-tip={problem_text(problem)}>
        "can't be read"
      </span>
      :waiting => <span class="muted">"waiting"</span>
    }
  </li>
}
