import json
import test_tabs { css, open_tab }
import ../rules/grouping_helpers { has_family_at }
import ../rules/plane { Plane }
import ../rules/sections { divide }
import ../rules/survey { entries_in }

test "the four families that the example was drawn from are found again" {
  survey = example_survey()
  entries = entries_in(survey.notebooks)
  found = divide(entries, Stretches(), survey.settings)[0].grouping.families
  drawn_from = [Plane(163, 61), Plane(74, 89), Plane(322, 33), Plane(228, 40)]

  expect found.size == 4
  expect drawn_from.all(set => has_family_at(found, set))
  expect entries.count(entry => entry.outcome is :held(_, _, _)) == 3
  expect entries.count(entry => entry.outcome is :unreadable(_)) == 0
}

test "the families of all its readings together" {
  survey = example_survey()
  grouping = divide(entries_in(survey.notebooks), Stretches(), survey.settings)[0].grouping
  expect grouping.families.map(family => (family.members.size, family.summary.average.label()))
    == [(35, "161.3/62.5"), (19, "324.6/34.7"), (17, "073.2/88.9"), (12, "228.7/39.5")]
  expect grouping.unassigned.size == 5
}

test "every reading is in one of two stretches, which have the same four families" {
  survey = example_survey()
  sections = divide(entries_in(survey.notebooks), survey.stretches, survey.settings)
  expect sections.map(section => (section.name, section.stretch?.heading))
    == [("1230–1260 m", 148), ("1260–1300 m", 118)]
  expect sections.all(
    section => section.grouping.families.map(it => it.number).sorted() == [1, 2, 3, 4]
  )
}

// The old example, as the page saved it before there were stretches.
const old_save: Str = embed "saved_before_marks.json"

test "an old save opens with no stretches, the same families, and the example's mark"
    with test_tabs {
  tab = open_tab("/")
  tab.store(:unsent, "survey", old_save)
  tab.reload()
  expect tab.is_visible("Example data") and tab.count(css(".column, main > .alert")) == 0
  expect tab.texts(css("article .average"))
    == ["161.3/62.5", "324.6/34.7", "073.2/88.9", "228.7/39.5"]
  expect tab.texts(css("article strong")) == ["59.7°", "34.6°", "15.2°", "5.9°"]
  expect tab.texts(css(".labels > *"))[..6]
    == ["107 readings", "35 in F1", "19 in F2", "17 in F3", "12 in F4", "5 unassigned"]
}

test "each of the old example's notebooks is still known to be made up" {
  expect json.decode<Survey>(old_save).notebooks.all(is_made_up)
}

// The example with a smallest family of 6, as the page saved it before there was a share.
const save_before_share: Str = embed "saved_before_share.json"

test "a save from before the share opens at 0%, with the figures that it had" with test_tabs {
  tab = open_tab("/")
  tab.store(:unsent, "survey", save_before_share)
  tab.reload()
  expect tab.texts(css(".sliders strong")) == ["20°", "6 readings", "0%"]
  expect tab.texts(css("#families tbody tr")) == [
    "F1 1230–1260 m 22 161.8° 61.9° 071.8° ± 9.5° 70 58.9° 76.2° Driven with the dip Very favorable",
    "F2 1230–1260 m 8 252.3° 89.2° 162.3° ± 7.4° 106 14.3° 14.3° Runs along the tunnel Very unfavorable",
    "F3 1230–1260 m 6 229.8° 40.0° 139.8° ± 7.9° 88 5.3° 8.2° Runs along the tunnel Fair",
    "F4 1230–1260 m 6 324.4° 36.1° 234.4° ± 9.3° 64 36.0° 86.4° Driven against the dip Unfavorable",
    "F1 1260–1300 m 13 160.3° 63.5° 070.3° ± 11.8° 44 41.4° 47.7° Driven with the dip Very favorable",
    "F4 1260–1300 m 13 324.6° 34.0° 234.6° ± 10.4° 56 30.0° 63.4° Driven against the dip Unfavorable",
    "F2 1260–1300 m 9 074.1° 87.3° 344.1° ± 6.7° 130 46.0° 46.1° Upright, across the tunnel Fair",
    "F3 1260–1300 m 6 227.5° 39.0° 137.5° ± 5.4° 189 12.1° 19.5° Runs along the tunnel Fair",
  ]
}
