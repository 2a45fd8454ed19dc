// The lines that need a person: held readings, and those that can't be read.
import icons { Icon }
import ../rules/angles { as_float }
import ../rules/notebook { Choice, Entry }
import ../state
import ../wording { doubt_text, problem_text }

// A wrong convention can spoil a whole notebook, and a few of its lines are enough to show that.
const most_shown = 12

pub view Review() {
  // Held readings come first, so that a run of mistakes can't hide them.
  live open = state.entries.filter(entry => entry.outcome is :held(_, _, _))
    + state.entries.filter(entry => entry.outcome is :unreadable(_))

  <section class="panel" id="review" aria-labelledby="review-title" tabindex="-1">
    <header><h2 id="review-title">"Review"</h2></header>
    if @open.is_empty() {
      <p class="muted">
        "Nothing to review. A reading that could tilt two ways is held here, and is never guessed."
      </p>
    } else {
      <p class="muted">"These stay out of the families until you settle them."</p>
      <ul>
        for entry in @open[..min(most_shown, @open.size)] key entry.id() { <Item entry={entry}/> }
      </ul>
      if @open.size > most_shown {
        <p class="muted">"And {@open.size - most_shown} more after these."</p>
      }
    }
  </section>
}

view Item(entry: Entry) {
  live source = state.source_of(entry)

  <li>
    <div class="about">
      <div>
        <code>{entry.written}</code>
        <button class="link" on.click={state.reveal_entry(entry)}>{@source}</button>
      </div>
      if entry.outcome is :held(doubt, first, second) {
        <p>{doubt_text(doubt)}</p>
        for i, choice in [first, second] if not choice.is_offered key i {
          <p>"“Dips {choice.side.letters}” wouldn't fit the notebook's convention."</p>
        }
      }
      if entry.outcome is :unreadable(problem) { <p class="danger">{problem_text(problem)}</p> }
      if not entry.note.is_empty() { <p>"Note: {entry.note}"</p> }
    </div>
    <div class="choices">
      if entry.outcome is :held(_, first, second) {
        <ChoiceButton entry={entry} choice={first} source={@source}/>
        <ChoiceButton entry={entry} choice={second} source={@source}/>
      }
      if entry.outcome is :unreadable(:misfit_decision) {
        <button
          aria-label="Remove the decision: {@source}"
          on.click={state.change_notebook(entry.notebook_id, it => it.remove_decision(entry))}
        >
          "Remove the decision"
        </button>
      }
      // Leaving a mark out would give its readings the chainage of the mark before.
      if entry.outcome != :unreadable(:not_a_mark) {
        <button
          class="ghost icon"
          aria-label="Leave out {@source}"
          data-tip="Leave it out, and keep it as a note"
          on.click={state.change_notebook(entry.notebook_id, it => it.leave_out(entry))}
        >
          <Icon name={icons.x}/>
        </button>
      }
    </div>
  </li>
}

view ChoiceButton(entry: Entry, choice: Choice, source: Str) {
  <button
    class="choice"
    aria-label="Dips {choice.side.letters}, {choice.plane.label()}: {source}"
    disabled={not choice.is_offered}
    on.click={state.change_notebook(entry.notebook_id, it => it.decide(entry, choice.side))}
  >
    // This is a map's strike and dip symbol, whose tick points down the dip.
    <svg viewBox="-12 -12 24 24" aria-hidden="true">
      <path d="M-10 0H10M0 0V-7" transform="rotate({as_float(choice.plane.direction)})"/>
    </svg>
    <span>"Dips {choice.side.letters}" <small>{choice.plane.label()}</small></span>
  </button>
}
