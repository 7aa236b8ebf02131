fn funnel_with(fields: Str) -> Request { parse_request("\{\"op\":\"funnel\",\"id\":7,{fields}}") }

test "every part of a funnel is read" {
  :funnel(request) = funnel_with(
    `"within_seconds":9,"unless":["hit_error"],"steps":[{"event":"start_trial"},`
      + `{"event":"pay","within_seconds":5,"unless":["cancel_trial"]}]`
  ) else panic("not a funnel")
  expect request.question() == Funnel {
    steps: [
      Step { event: :start_trial },
      Step { event: :pay, within_seconds: 5, unless: [:cancel_trial] },
    ],
    within_seconds: 9,
    unless: [:hit_error],
  }
}

test "a funnel that makes no sense is refused" {
  fields = each(
    `"steps":[]`,
    `"steps":[{"event":"fly"}]`,
    `"steps":[{"event":"pay","within_seconds":1}]`,
    `"steps":[{"event":"pay","unless":["hit_error"]}]`,
    `"steps":[{"event":"pay"}],"within_seconds":-1`,
    `"steps":[{"event":"pay"}],"withn_seconds":1`,
  )
  expect funnel_with(fields) fails Problem { id: some(7), code: :bad_request, .. }
}

test "a funnel has at most 16 steps" {
  step = `{"event":"pay"}`
  sixteen = List.filled(16, step).join(",")
  expect funnel_with("\"steps\":[{sixteen}]") is :funnel(_)
  expect funnel_with("\"steps\":[{sixteen},{step}]") fails Problem { .. }
}
