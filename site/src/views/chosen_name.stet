import ../state

// Goes at the end of a panel's title, to say which stretch the panel shows.
pub view ChosenName() {
  if state.is_divided { " " <span class="chosen-name">{state.chosen.name}</span> }
}
