import ../rules/families { group }
import ../rules/plane { Plane }
import ../rules/sphere { angle_between, pole_of }
import ../rules/survey { entries_in }

test "the four families that the example was drawn from are found again" {
  survey = example_survey()
  entries = entries_in(survey.notebooks)
  found = group(entries, survey.settings).families
  drawn_from = [Plane(163, 61), Plane(74, 89), Plane(322, 33), Plane(228, 40)]

  expect found.size == 4
  for plane in drawn_from {
    expect found.any(family => angle_between(pole_of(family.summary.average), pole_of(plane)) < 5.0)
  }

  expect entries.count(entry => entry.outcome is :held(_, _, _)) == 3
  expect entries.count(entry => entry.outcome is :unreadable(_)) == 0
}
