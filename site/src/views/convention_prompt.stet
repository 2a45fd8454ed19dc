// Asks for a notebook's convention, and offers the likeliest one to confirm.
import ../rules/notebook { Notebook }
import ../rules/suggestion { Evidence, Suggestion }
import ../state
import ../wording { convention_name }

pub view ConventionPrompt(notebook: Notebook) {
  live total = state.entries.count(entry => entry.notebook_id == notebook.id)

  <div class="prompt" role="status">
    if state.suggestion is some(found) {
      <p>
        "This looks like " <strong>{convention_name(found.convention)}</strong> ". "
        "{reason(found.evidence, "{found.count} of {@total}")} {about_rings(found)}"
      </p>
      <button
        class="primary"
        on.click={state.change_notebook(notebook.id, it => it.convention = found.convention)}
      >
        "Confirm"
      </button>
    } else if @total == 0 {
      <p>"Paste this crew's readings, and choose the convention that they used."</p>
    } else {
      <p>"The readings alone don't show which convention this is. Choose it below."</p>
    }
  </div>
}

fn about_rings(found: Suggestion) -> Text {
  if state.preview.size == found.accepted.size {
    return "The rings on the plot show where they'd fall."
  }

  if state.preview.is_empty() {
    return "Choose their stretch to see where they'd fall on the plot."
  }

  "The rings on the plot show where those in its stretch would fall."
}

table reason(evidence: Evidence, how_many: Str) -> Text {
  :has_sides        | _ => "Letters give the side of the strike in {how_many} readings."
  :reads_most       | _ => "It fits {how_many} readings, and no other fits as many."
  :matches_families | _ => "Read that way, {how_many} readings join the other notebooks' families."
}
