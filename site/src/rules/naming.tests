import ./angles { Azimuth, Degrees }
import ./plane { Plane }
import ./sphere { pole_of }

fn named(stretches: [List<Plane>]) -> List<List<Int>> {
  var latest = List<Vector>(), numbers = List<List<Int>>()
  for planes in stretches {
    numbers.push(name_families(edit latest, planes.map(pole_of), 20))
  }

  numbers
}

// The angle between two of these planes is the difference of their dips.
fn named_by_dip(stretches: [List<Int>], direction: Azimuth = 100) -> List<List<Int>> {
  named(stretches.map(dips => dips.map(dip => Plane(direction, Degrees.units(100 * dip)))))
}

test "a name follows an upright family that leans the other way, and comes back after a gap" {
  expect named([
    [Plane(148, 60), Plane(58, 88)],
    [Plane(238, 88), Plane(300, 30)],
    [Plane(20, 45), Plane(160, 60)],
  ]) == [[1, 2], [2, 3], [4, 1]]
}

test "the closest family takes a name, and not the largest, and the name drifts with it" {
  expect named_by_dip([[60], [45, 70], [85]]) == [[1], [2, 1], [1]]
}

test "a family that loses its closest name takes the next closest" {
  expect named_by_dip([[30, 60], [44, 22]]) == [[1, 2], [2, 1]]
}

test "a stretch with no families changes no name" {
  expect named_by_dip([[], [30, 60], [], [60]]) == [[], [1, 2], [], [2]]
}

test "ties and the edge of the reach come out the same, whichever way the planes dip" {
  direction: Azimuth = Degrees.units(100 * each(0..360))
  expect named_by_dip([[40, 70], [55]], direction: direction) == [[1, 2], [1]]
  expect named_by_dip([[70, 40], [55]], direction: direction) == [[1, 2], [1]]
  expect named_by_dip([[55], [40, 70]], direction: direction) == [[1], [1, 2]]
  expect named_by_dip([[55], [70, 40]], direction: direction) == [[1], [1, 2]]
  expect named_by_dip([[30], [50], [31]], direction: direction) == [[1], [2], [1]]
  expect named_by_dip([[30], [49]], direction: direction) == [[1], [1]]
}

// The rule in whole degrees, so that nothing is rounded.
fn model(stretches: [List<Int>]) -> List<List<Int>> {
  var latest = Map<Int, Int>(), all = List<List<Int>>()
  for dips in stretches {
    var numbers = List.filled(dips.size, 0)
    for angle in 0..20 {
      for name, dip in latest {
        for at in 0..dips.size {
          is_free = numbers[at] == 0 and not numbers.has(name)
          if is_free and (dips[at] - dip).abs() == angle { numbers[at] = name }
        }
      }
    }

    for at, dip in dips {
      if numbers[at] == 0 { numbers[at] = latest.size + 1 }
      latest[numbers[at]] = dip
    }

    all.push(numbers)
  }

  all
}

// Dips go in steps of 5°, so that there are many ties.
type Step = Int where 0 <= it <= 18

test "names agree with a model in whole degrees" (steps: List<List<Step>>, direction: Azimuth) {
  stretches = steps.map(stretch => stretch.map(step => 5 * step))
  expect named_by_dip(stretches, direction: direction) == model(stretches)
}
