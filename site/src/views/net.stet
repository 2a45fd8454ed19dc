// The circular plot, with a dot for each reading's pole.
import ../drawing/points { points_text }
import ../drawing/projection { cone_outlines, extent, great_circle, pole_point, radius, toward }
import ../rules/angles { as_float }
import ../rules/families { Family, family_name }
import ../rules/notebook { Entry }
import ../rules/plane { Plane }
import ../state
import ./colors { color_of }

const grid: List<Text> = projection.grid_lines().map(line => points_text(line))

pub view Net() {
  <svg
    class="net"
    viewBox="{-extent} {-extent} {2.0 * extent} {2.0 * extent}"
    role="img"
    aria-label="Plot of the readings' poles"
  >
    <circle class="paper" r={radius}/>
    for i, line in grid key i { <polyline class="grid" points={line}/> }
    for family in state.chosen.grouping.families { <Backdrop family={family}/> }
    <Rim/>
    <Tunnel/>
    <g class="unassigned">
      <Poles positions={state.chosen.grouping.unassigned}/>
    </g>
    for family in state.chosen.grouping.families {
      <g
        class="family color-{color_of(family.number)}"
        class.dimmed={is_dimmed(family)}
        data-family={family.number}
      >
        <Poles positions={family.members}/>
      </g>
    }
    <Held/>
    <Preview/>
    for family in state.chosen.grouping.families { <Average family={family}/> }
  </svg>
}

fn is_dimmed(family: Family) -> Bool {
  state.spotlit is some(number)
    and number != family.number
    and state.chosen.grouping.families.any(other => other.number == number)
}

view Rim() {
  <circle class="rim" r={radius}/>
  for bearing in 0..360 by 10 {
    (inner, outer) = (toward(F64(bearing), radius), toward(F64(bearing), radius + 5.0))
    <line class="tick" x1={inner.x} y1={inner.y} x2={outer.x} y2={outer.y}/>
  }
  for bearing in 0..360 by 30 {
    at = toward(F64(bearing), radius + 19.0)
    <text class="bearing" class.cardinal={bearing % 90 == 0} x={at.x} y={at.y}>
      {rim_label(bearing)}
    </text>
  }
}

table rim_label(bearing: Int) -> Text {
  0    => "N"
  90   => "E"
  180  => "S"
  270  => "W"
  else => bearing.zero_pad(3)
}

view Tunnel() {
  <g class="tunnel" transform="rotate({as_float(state.heading)})">
    <rect x="-7" y={-radius} width="14" height={2.0 * radius}/>
    <line y1={radius} y2={-radius}/>
  </g>
}

// A family's cone, and the curve of its average plane.
view Backdrop(family: Family) {
  <g
    class="family color-{color_of(family.number)}"
    class.dimmed={is_dimmed(family)}
    data-family={family.number}
  >
    for i, outline in cone_outlines(family.summary.average, state.settings.reach) key i {
      <polygon class="cone" points={points_text(outline)}/>
    }
    <polyline class="great-circle" points={points_text(great_circle(family.summary.average))}/>
  </g>
}

view Poles(positions: [Size]) {
  for position in positions {
    entry = state.entries.get(position) else continue
    plane = entry.plane() else continue
    at = pole_point(plane)
    <circle
      class="pole"
      role="presentation"
      data-tip={tip(entry, plane)}
      on.click={state.reveal_entry(entry)}
      cx={at.x.round_to(1)}
      cy={at.y.round_to(1)}
      r="3.6"
    />
  }
}

fn tip(entry: Entry, plane: Plane) -> Text { "{plane.label()} · {state.source_of(entry)}" }

// A held reading is marked at both of the places where it might belong.
view Held() {
  for entry in state.entries
      if entry.outcome is :held(_, _, _) and state.is_on_plot(entry)
      key entry.id() {
    :held(_, first, second) = entry.outcome else continue
    for i, at in [pole_point(first.plane), pole_point(second.plane)] key i {
      <g
        class="held"
        role="presentation"
        data-tip="Held: {entry.written} · {state.source_of(entry)}"
        on.click={Window.scroll_to("review")}
        transform="translate({at.x.round_to(1)} {at.y.round_to(1)})"
      >
        <path d="M0 -6L6 0L0 6L-6 0Z"/>
      </g>
    }
  }
}

// Where the open notebook's poles would fall, if its suggested convention were confirmed.
view Preview() {
  for i, plane in state.preview key i {
    <circle class="preview" cx={pole_point(plane).x} cy={pole_point(plane).y} r="4.2"/>
  }
}

view Average(family: Family) {
  at = pole_point(family.summary.average)

  // The name goes just outside the cone, toward the middle of the plot. It may cover another
  // family's dots or name there.
  offset =
    toward(as_float(family.summary.average.direction), 2.4 * F64(state.settings.reach) + 13.0)

  <g
    class="family average color-{color_of(family.number)}"
    class.dimmed={is_dimmed(family)}
    data-family={family.number}
    transform="translate({at.x.round_to(1)} {at.y.round_to(1)})"
  >
    <path d="M-6 0H6M0 -6V6"/>
    <text x={offset.x} y={offset.y}>{family_name(family.number)}</text>
  </g>
}
