import ../helpers { dip_directions }

fn survey_with(text: Str) -> Survey { Survey { notebooks: [dip_directions(text)], next_id: 2 } }

test "to each history, a step in the other is one more change" {
  (empty, pasted) = (survey_with(""), survey_with("135/60"))
  var history = History()
  history.record(empty, pasted, "text 1", Clock.now())
  expect history.step(:back, pasted) == empty and history.has_step(:forward)
  expect history.step_text(:back, empty, 1) == "135/60" and not history.has_step(:forward)
  expect history.step(:back, pasted) == empty and not history.has_step(:back)
}

test "a change that changes nothing isn't a step" {
  survey = survey_with("135/60")
  var history = History()
  history.record(survey, survey, "", Clock.now())
  expect not history.has_step(:back) and history.step_text(:back, survey, 1) is none
}
