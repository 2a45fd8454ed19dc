// The three sliders that shape the families, and what a family then takes.
import ../rules/settings { largest_percent, narrowest_reach, smallest_size, widest_reach }
import ../state

pub view Sliders() {
  // In a large survey even the strays form crowds, so the slider has to go further.
  live largest_size = max(max(30, state.entries.size / 10), state.settings.least_size)

  <div class="sliders">
    <Slider
      name="Family's reach"
      unit="°"
      from={narrowest_reach}
      to={widest_reach}
      number={state.settings.reach}
      on.input={state.set_reach(value)}
    />
    <Slider
      name="Smallest family"
      unit=" readings"
      from={smallest_size}
      to={@largest_size}
      number={state.settings.least_size}
      on.input={state.set_least_size(value)}
    />
    <Slider
      name="Smallest share"
      unit="%"
      from={0}
      to={largest_percent}
      number={state.settings.least_percent}
      on.input={state.set_least_percent(value)}
    />
    <p role="status">
      "A family takes at least {state.chosen.least_size} readings"
      if state.is_divided { " in this stretch" }
    </p>
  </div>
}

view Slider(name: Str, unit: Str, from: Int, to: Int, number: Int, on.input: Int) {
  <label>
    <span>"{name} " <strong>"{number}{unit}"</strong></span>
    <input
      type="range"
      aria-label={name}
      min={from}
      max={to}
      value={number}
      on.input={on.input(value)}
    />
  </label>
}
