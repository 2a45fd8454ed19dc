import ../rules/families { group }
import ../rules/plane { Plane }
import ../rules/sphere { angle_between, pole_of }
import ../rules/survey { entries_in }

test "the four families that the example was drawn from are found again" {
  survey = example_survey()
  entries = entries_in(survey.notebooks)
  found = group(entries, survey.settings).families
  drawn_from = [Plane(163, 61), Plane(74, 89), Plane(322, 33), Plane(228, 40)]

  expect found.size == 4
  for plane in drawn_from {
    expect found.any(family => angle_between(pole_of(family.summary.average), pole_of(plane)) < 5.0)
  }

  expect entries.count(entry => entry.outcome is :held(_, _, _)) == 3
  expect entries.count(entry => entry.outcome is :unreadable(_)) == 0
}

test "the table that a first visit shows" {
  survey = example_survey()
  grouping = group(entries_in(survey.notebooks), survey.settings)
  expect grouping.families.map(family => (family.members.size, family.summary.average.label()))
    == [(35, "161.3/62.5"), (19, "324.6/34.7"), (17, "073.2/88.9"), (12, "228.7/39.5")]
  expect grouping.unassigned.size == 5
}
