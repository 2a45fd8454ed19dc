import ./angles { Degrees }
import ./notation { Convention }
import ./plane { Plane }
import ./shorthand { Unit }

// Angles here are in steps of 0.9°, which is one gon, so both units can write them exactly.
type Bearing = Int where 0 <= it < 400
type Tilt = Int where 0 <= it <= 100
type Declination = Int where -200 <= it <= 200

data Crew { convention: Convention, unit: Unit, declination: Declination }

fn from_gon(gon: Int) -> Degrees { Degrees.units(90 * gon) }

// What a crew writes down for a fracture that dips toward `direction`, by true north.
fn written_by(crew: Crew, direction: Bearing, dip: Tilt) -> Text {
  by_compass = (direction - crew.declination).floor_mod(400)
  side = if 50 <= by_compass % 200 < 150 {
    if by_compass < 200 { "E" } else { "W" }
  } else {
    if 100 <= by_compass < 300 { "S" } else { "N" }
  }

  (first, second) = match crew.convention {
    :direction_dip => (by_compass, dip)
    :dip_direction => (dip, by_compass)
    :right_hand | :lettered => ((by_compass + 300) % 400, dip)
    :left_hand => ((by_compass + 100) % 400, dip)
  }

  numbers = [first, second].map(gon => if crew.unit == :gon { "{gon}" } else { "{from_gon(gon)}" })
  numbers.join("/") + if crew.convention == :lettered { side } else { "" }
}

test "crews with their own conventions, units and norths all get the same plane" (
  crews: List<Crew>,
  direction: Bearing,
  dip: Tilt,
) {
  var survey = Survey {}
  for crew in crews {
    survey.add_notebook(text: written_by(crew, direction, dip))
    survey.change_notebook(survey.next_id - 1, notebook => {
      notebook.convention = crew.convention
      notebook.unit = crew.unit
      notebook.declination = from_gon(crew.declination)
    })
  }

  expect entries_in(survey.notebooks).map(entry => (entry.notebook_id, entry.plane()))
    == List.filled_by(crews.size, at => (at + 1, some(Plane(from_gon(direction), from_gon(dip)))))
}

test "a mark doesn't reach into the next notebook" {
  var survey = Survey {}
  survey.add_notebook(text: "@ 1240\n100/40")
  survey.add_notebook(text: "110/40")
  expect entries_in(survey.notebooks).map(entry => entry.chainage) == [1240, none]
}
