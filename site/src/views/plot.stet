// The circular plot's panel, with its key and the settings that shape the families.
import ../saved
import ../state
import ./chosen_name { ChosenName }
import ./heading_dial { HeadingDial }
import ./net { Net }

pub view Plot() {
  // In a large survey even the strays form crowds, so the slider has to go further.
  live largest_size = max(max(30, state.entries.size / 10), state.settings.least_size)

  <section class="panel plot" aria-labelledby="plot">
    <header>
      <h2 id="plot">"Plot" <ChosenName/></h2>
      <label class="heading">
        "Tunnel heading, °"
        <input
          key={state.chosen.stretch?.id}
          inputmode="decimal"
          value={state.heading}
          on.change={state.set_heading(value)}
        />
      </label>
    </header>
    <HeadingDial><Net/></HeadingDial>
    <Key/>
    <div class="sliders">
      <label>
        <span>"Family's reach " <strong>"{state.settings.reach}°"</strong></span>
        <input
          type="range"
          aria-label="Family's reach"
          min="5"
          max="40"
          value={state.settings.reach}
          on.input={saved.change(survey => survey.settings.reach = value, field: "reach")}
        />
      </label>
      <label>
        <span>"Smallest family " <strong>"{state.settings.least_size} readings"</strong></span>
        <input
          type="range"
          aria-label="Smallest family"
          min="2"
          max={@largest_size}
          value={state.settings.least_size}
          on.input={saved.change(survey => survey.settings.least_size = value, field: "size")}
        />
      </label>
      <label>
        <span>"Smallest share " <strong>"{state.settings.least_percent}%"</strong></span>
        <input
          type="range"
          aria-label="Smallest share"
          min="0"
          max="25"
          value={state.settings.least_percent}
          on.input={saved.change(survey => survey.settings.least_percent = value, field: "share")}
        />
      </label>
      <p role="status">
        "A family takes at least {state.chosen.least_size} readings"
        if state.is_divided { " in this stretch" }
      </p>
    </div>
  </section>
}

view Key() {
  <ul class="key">
    <li><Symbol><circle class="color-1" r="4" fill="var(--family)"/></Symbol>"Pole"</li>
    <li><Symbol><circle r="4" fill="var(--unassigned)"/></Symbol>"Unassigned"</li>
    <li><Symbol><path d="M0 -5L5 0L0 5L-5 0Z" stroke="var(--held)"/></Symbol>"Held, both ways"</li>
    <li><Symbol><path d="M-5 0H5M0 -5V5" stroke="currentColor"/></Symbol>"Average pole"</li>
    <li>
      <Symbol><path class="color-1" d="M-6 4Q0 -8 6 4" stroke="var(--family)"/></Symbol>
      "Average plane"
    </li>
  </ul>
}

view Symbol(children: view()) {
  <svg viewBox="-7 -7 14 14" aria-hidden="true">children()</svg>
}
