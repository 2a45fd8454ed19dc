// The page's title, and the buttons that act on the whole survey.
import icons { Icon }
import widgets/dialog
import ../example/example { example_stretches, example_survey, is_made_up }
import ../rules/survey { Survey, blank_survey }
import ../saved
import ../state
import ./guide { Guide }

pub view Masthead() {
  var shows_guide = false
  live shows_example = state.notebooks.any(is_made_up)

  <header class="masthead">
    <hgroup>
      <h1>"Fracture Sets"</h1>
      <p>
        "Paste compass readings in any notation. See their families, and how each meets the tunnel."
      </p>
    </hgroup>
    <div class="buttons">
      <button
        class="ghost icon"
        aria-label="Undo"
        data-tip="Undo"
        data-allow-double-press=""
        disabled={not saved.can_undo}
        on.click={saved.step(:back)}
      >
        <Icon name={icons.undo_2}/>
      </button>
      <button
        class="ghost icon"
        aria-label="Redo"
        data-tip="Redo"
        data-allow-double-press=""
        disabled={not saved.can_redo}
        on.click={saved.step(:forward)}
      >
        <Icon name={icons.redo_2}/>
      </button>
      <button class="ghost" on.click={@shows_guide = true}>
        <Icon name={icons.book_open}/>"Guide"
      </button>
      if @shows_example {
        <span class="badge warning">"Example data"</span>
        <button class="primary" on.click={start_over(blank_survey())}>
          "Start your own survey"
        </button>
      } else {
        <button class="ghost" on.click={start_over(example_survey())}>"Load the example"</button>
        <button on.click={start_over(blank_survey())}>"New survey"</button>
      }
    </div>
  </header>
  if @shows_guide { <Guide on.close={@shows_guide = false}/> }
}

action start_over(fresh: Survey) {
  skip if running

  made_up = example_stretches().all.map(stretch => stretch.label())
  has_own_work = state.notebooks.any(
    notebook => not notebook.text.is_blank() and not is_made_up(notebook)
  ) or state.stretches.all.any(stretch => not made_up.has(stretch.label()))
  if has_own_work {
    detail = "Undo can bring them back until you close or reload this page."
    is_sure = await dialog.confirm(
      "Replace all the notebooks{if state.is_divided { " and stretches" } else { "" }}?",
      detail: detail,
      accept: "Replace",
      is_destructive: true,
    )
    if not is_sure { return }
  }

  state.start_over(fresh)
}
