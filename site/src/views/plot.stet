// The circular plot's panel, with its heading, its key and the sliders.
import ../state
import ./chosen_name { ChosenName }
import ./heading_dial { HeadingDial }
import ./net { Net }
import ./sliders { Sliders }

pub view Plot() {
  <section class="panel plot" aria-labelledby="plot">
    <header>
      <h2 id="plot">"Plot" <ChosenName/></h2>
      <label class="heading">
        "Tunnel heading, °"
        <input
          key={state.chosen.stretch?.id}
          inputmode="decimal"
          value={state.heading}
          on.change={state.set_heading(value)}
        />
      </label>
    </header>
    <HeadingDial><Net/></HeadingDial>
    <Key/>
    <Sliders/>
  </section>
}

view Key() {
  <ul class="key">
    <li><Symbol><circle class="color-1" r="4" fill="var(--family)"/></Symbol>"Pole"</li>
    <li><Symbol><circle r="4" fill="var(--unassigned)"/></Symbol>"Unassigned"</li>
    <li><Symbol><path d="M0 -5L5 0L0 5L-5 0Z" stroke="var(--held)"/></Symbol>"Held, both ways"</li>
    <li><Symbol><path d="M-5 0H5M0 -5V5" stroke="currentColor"/></Symbol>"Average pole"</li>
    <li>
      <Symbol><path class="color-1" d="M-6 4Q0 -8 6 4" stroke="var(--family)"/></Symbol>
      "Average plane"
    </li>
  </ul>
}

view Symbol(children: view()) {
  <svg viewBox="-7 -7 14 14" aria-hidden="true">children()</svg>
}
