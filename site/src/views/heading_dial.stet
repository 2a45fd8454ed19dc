// The arrow on the plot's rim, by which the tunnel is turned. The heading's field does the same job
// for the keyboard.
import icons { Icon }
import vectors { vec2 }
import ../drawing/projection { bearing_of, extent, radius, toward }
import ../rules/angles { as_float }
import ../state

pub view HeadingDial(children: view()) {
  live percent = toward(as_float(state.heading), 50.0 * (radius + 22.0) / extent) + vec2(50.0, 50.0)

  task cancel_on_escape {
    run while state.dragged_heading is not none

    await Window.wait_for_key("Escape")
    state.cancel_drag()
  }

  <div
    class="dial"
    on.pointermove={
      if state.dragged_heading is none { return }
      from_middle = vec2(event.x - event.width / 2.0, event.y - event.height / 2.0)
      state.drag_heading(bearing_of(from_middle))
    }
    on.pointerup={state.drop_heading()}
    on.pointercancel={state.cancel_drag()}
  >
    children()
    // The empty on.pointermove makes the arrow follow the pointer outside the plot too.
    <div
      class="handle"
      data-tip="Drag to turn the tunnel"
      style.left="{@percent.x}%"
      style.top="{@percent.y}%"
      style.rotate="{as_float(state.heading)}deg"
      on.pointerdown={if event.button == 0 { state.drag_heading(state.heading) }}
      on.pointermove={}
    >
      <Icon name={icons.arrow_up}/>
    </div>
  </div>
}
