import ./angles { Dip }

fn crew(text: Str) -> Notebook {
  Notebook { id: 1, name: "Crew", text, convention: :lettered, declination: 3 }
}

test "each line is accepted, held or unreadable, and keeps its number" {
  entries = crew("# Face 12\nN45E 60SE # wet\r\n\nN45E 60\nN45E 95SE").entries()
  expect entries.map(entry => entry.line) == [2, 4, 5]
  expect entries[0].written == "N45E 60SE" and entries[0].note == "wet"
  expect entries[0].outcome == :accepted(Plane(138, 60))
  expect entries[1].outcome == :held(
    :no_side,
    Choice { side: :south_east, plane: Plane(138, 60) },
    Choice { side: :north_west, plane: Plane(318, 60) },
  )
  expect entries[2].outcome == :unreadable(:dip_too_steep)
}

test "nothing is read before the convention is settled" {
  expect Notebook { id: 1, name: "Crew", text: "135/60" }.entries().map(entry => entry.outcome)
    == [:waiting]
}

test "letters are judged by the compass's north, and not by true north" {
  notebook = Notebook { ..crew("000/60E"), declination: 170 }
  expect notebook.entries()[0].plane() == Plane(260, 60)
}

test "a decision settles one line, and not its twin" {
  var notebook = crew("N45E 60\nN45E 60 # twin\n")
  notebook.decide(notebook.entries()[1], :north_west)
  expect notebook.text == "N45E 60\nN45E 60 [dips NW] # twin\n"
  expect notebook.entries().map(entry => entry.plane()) == [none, Plane(318, 60)]
}

test "a decision about a line that has since changed is dropped" {
  entry = crew("N45E 60").entries()[0]
  text = each("N10E 20", "N45E 60NW", "")
  var notebook = crew(text)
  notebook.decide(entry, :south_east)
  notebook.leave_out(entry)
  expect notebook.text == text
}

test "a decision is removed from one line, and not from its twin or from a line that has changed" {
  var notebook = crew("N45E 60NW [dips SE]\r\nN45E 60NW [dips SE] # twin\r\n")
  notebook.remove_decision(crew("N10E 20W [dips E]").entries()[0])
  notebook.remove_decision(notebook.entries()[1])
  expect notebook.text == "N45E 60NW [dips SE]\r\nN45E 60NW # twin\r\n"
}

test "a line that's left out stays in the notebook" {
  var notebook = crew("N45E 60\nN10E 20E")
  notebook.leave_out(notebook.entries()[0])
  expect notebook.text == "# left out: N45E 60\nN10E 20E"
  expect notebook.entries().size == 1
}

test "a held reading becomes the plane that was offered" (
  bearing: Azimuth,
  dip: Dip,
  letters: Compass?,
  convention: Convention,
  declination: Turn,
) {
  numbers = if convention == :dip_direction { "{dip}/{bearing}" } else { "{bearing}/{dip}" }
  var notebook = Notebook {
    ..crew("{numbers} {letters?.letters else ""}"),
    convention,
    declination,
  }

  entry = notebook.entries()[0]
  :held(_, first, second) = entry.outcome else return
  chosen = each(first, second)
  notebook.decide(entry, chosen.side)
  expect chosen.is_offered and notebook.entries()[0].plane() == chosen.plane
}

test "a line that's held by its decision has a way out, and just those choices that work" (
  bearing: Azimuth,
  dip: Dip,
  letters: Compass?,
  declination: Turn,
) {
  notebook = Notebook {
    ..crew("{bearing}/{dip} {letters?.letters else ""} [dips {nearest_point(bearing).letters}]"),
    convention: each(Convention.lettered, :right_hand, :left_hand),
    declination,
  }

  entry = notebook.entries()[0]
  :held(_, first, second) = entry.outcome else return
  expect first.is_offered or second.is_offered
  for chosen in [first, second] {
    var decided = copy notebook
    decided.decide(entry, chosen.side)
    expect decided.entries()[0].plane() == if chosen.is_offered { chosen.plane } else { none }
  }
}

fn outcome(line: Str, convention: Convention) -> Outcome {
  Notebook { id: 1, name: "Crew", text: line, convention }.entries()[0].outcome
}

test outcome {
  "045/60 [dips SE]", :lettered         => :accepted(Plane(135, 60))
  "045/60 [dips SE]", :right_hand       => :accepted(Plane(135, 60))
  "045/60 [dips SE]", :left_hand        => :unreadable(:misfit_decision)
  "045/60 [dips SE]", :direction_dip    => :unreadable(:misfit_decision)
  "60/045 [dips SE]", :dip_direction    => :unreadable(:misfit_decision)
  "045/60 NW [dips SE]", :lettered      => :unreadable(:misfit_decision)
  "135/60 NE [dips NE]", :direction_dip => :accepted(Plane(45, 60))
  "135/60 NW [dips NW]", :direction_dip => :accepted(Plane(315, 60))
  "135/60 [dips SE]", :direction_dip    => :accepted(Plane(135, 60))
  "045/90 [dips SW]", :direction_dip    => :accepted(Plane(45, 90))
  "045/00 [dips SE]", :direction_dip    => :accepted(Plane(0, 0))
  "135/60 NW [dips NE]", :direction_dip => :unreadable(:misfit_decision)
  "135/60 NE [dips N]", :direction_dip  => :unreadable(:misfit_decision)
  "045/90 [dips SE]", :direction_dip    => :unreadable(:misfit_decision)
}

test "a decision that picks neither side leaves its line held" {
  expect outcome("045/60 [dips NE]", each(Convention.lettered, :right_hand))
      is :held(:side_along_strike, first, second)
    and (first.plane, second.plane) == (Plane(135, 60), Plane(315, 60))
}

test "a line is accepted only as it could be without its decision, which can be taken out again" (
  bearing: Azimuth,
  dip: Dip,
  letters: Compass?,
  convention: Convention,
  unit: Unit,
  declination: Turn,
) {
  numbers = if convention == :dip_direction { "{dip}/{bearing}" } else { "{bearing}/{dip}" }
  written = "{numbers}{letters?.letters else ""}"
  plain = Notebook { ..crew("{written} # wet"), convention, unit, declination }
  offered: List<Plane> = match plain.entries()[0].outcome {
    :accepted(plane) => [plane]
    :held(_, first, second) => [first.plane, second.plane]
    else => panic("the line is well formed")
  }

  for side in Compass.all {
    var notebook = Notebook { ..plain, text: "{written} [dips {side.letters}] # wet" }
    entry = notebook.entries()[0]
    if entry.plane() is some(plane) { expect offered.has(plane) }
    notebook.remove_decision(entry)
    expect notebook == plain
  }
}

fn chainages(notebook: Notebook) -> List<Chainage?> {
  notebook.entries().filter(entry => entry.plane() is not none).map(entry => entry.chainage)
}

test "a reading has the chainage of the nearest mark above it, in either unit" {
  text = """
    100/40
    @ 1240
    110/40
    @1+244,5 m # after blast
    # Face at 1248 m
    120/40
    @ 1.250
    130/40
    @ 0
    140/40
    @ ?
    150/40
    """
  notebook = Notebook { ..crew(text), convention: :direction_dip, unit: each(Unit.all) }
  expect chainages(notebook) == [none, 1240, 1244.5, none, 0, none]
  expect notebook.entries()
      .filter(entry => entry.plane() is none)
      .map(entry => (entry.line, entry.outcome))
    == [(7, :unreadable(:not_a_mark))]
}

test "an @ after a reading spoils that line, and changes no chainage" {
  notebook = crew("@ 100\n135/60 @ 1240\nN45E 60SE")
  expect notebook.entries()[0].outcome == :unreadable(:not_a_reading)
  expect chainages(notebook) == [100]
}

test "marks are read before the convention is settled" {
  notebook = Notebook { id: 1, name: "Crew", text: "@ 100\n135/60\n@ 1.250\n135/60" }
  expect notebook.entries().map(entry => (entry.chainage, entry.outcome))
    == [(100, :waiting), (none, :unreadable(:not_a_mark)), (none, :waiting)]
}
