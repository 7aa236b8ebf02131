import ./reasons { Lost }

fn funnel_with(fields: Str) -> Request { parse_request("\{\"op\":\"funnel\",\"id\":7,{fields}}") }

test "every part of a funnel is read" {
  :funnel(request) = funnel_with(
    `"from":4,"within_seconds":9,"unless":["hit_error"],"steps":[{"event":"start_trial"},`
      + `{"event":"pay","within_seconds":5,"unless":["cancel_trial"]}]`
  ) else panic("not a funnel")
  expect request.question() == Funnel {
    steps: [
      Step { event: :start_trial },
      Step { event: :pay, within_seconds: 5, unless: [:cancel_trial] },
    ],
    within_seconds: 9,
    unless: [:hit_error],
    from: 4,
  }
}

test "a funnel that makes no sense is refused" {
  fields = each(
    `"steps":[]`,
    `"steps":[{"event":"fly"}]`,
    `"steps":[{"event":"pay","within_seconds":1}]`,
    `"steps":[{"event":"pay","unless":["hit_error"]}]`,
    `"steps":[{"event":"pay"}],"within_seconds":-1`,
    `"steps":[{"event":"pay"}],"withn_seconds":1`,
    `"steps":[{"event":"pay"}],"group":"9f","reason":"bored"`,
    `"steps":[{"event":"pay"}],"reason":"late"`,
    `"steps":[{"event":"pay"}],"group":null,"reason":"late"`,
    `"steps":[{"event":"pay"}],"group":"9f.0","reason":"late"`,
    `"steps":[{"event":"pay"}],"after_drop":true`,
    `"steps":[{"event":"pay"}],"group":"9f.0","after_drop":true`,
    `"steps":[{"event":"pay"}],"group":"9f","after_drop":1`,
    `"steps":[{"event":"pay","within_seconds":1}],"group":"9f","reason":"late"`,
    `"steps":[{"event":"pay","within_seconds":1}],"group":"9f","after_drop":false`,
    `"steps":[{"event":"pay","unless":["hit_error"]}],"group":"9f","after_drop":null`,
    `"steps":[{"event":"pay"}],"from":"5"`,
    `"steps":[{"event":"pay"}],"from":false`,
    `"steps":[{"event":"pay"}],"from":5,"after_drop":true`,
    `"steps":[{"event":"pay"}],"from":5,"group":"9f.0","reason":"late"`,
    `"steps":[{"event":"pay","unless":["hit_error"]}],"from":null`,
    `"steps":[{"event":"pay","from":5}]`,
  )
  expect funnel_with(fields) fails Problem { id: some(7), code: :bad_request, .. }
}

fn members_with(fields: Str) -> Request { parse_request("\{\"op\":\"members\",\"id\":7,{fields}}") }

test "a listing that makes no sense is refused" {
  fields = each(
    `"group":"9f","reason":"bored"`,
    `"reason":"late"`,
    `"group":"9f.0","reason":"late"`,
    `"group":"9f","after_drop":true`,
    `"group":"9f","after_drop":false`,
    `"group":"9f","after_drop":null`,
    `"group":"9f","from":0`,
    `"group":"9f","from":null`,
  )
  expect members_with(fields) fails Problem { id: some(7), code: :bad_request, .. }
}

test "a null reason counts as left out" {
  steps = `"steps":[{"event":"pay"}]`
  expect funnel_with(steps + `,"reason":null`) == funnel_with(steps)
  expect members_with(`"group":"9f.0","reason":null`) == members_with(`"group":"9f.0"`)
}

test "an after_drop that's null or false counts as left out" {
  group = each("null", `"9f"`, `"9f.0"`)
  fields = `"steps":[{"event":"pay"}],"group":` + group
  (:funnel(given), :funnel(left_out)) = (
    funnel_with(fields + `,"after_drop":` + each("null", "false")),
    funnel_with(fields),
  ) else panic("not a funnel")
  expect given.about() == left_out.about()
}

test "any date lets a first step have conditions, with any group" {
  first = `"steps":[{"event":"pay","within_seconds":1,"unless":["hit_error"]}]`
  date = each(0, Int.max_value())
  group = each("null", `"9f"`, `"9f.0"`)
  expect funnel_with("{first},\"from\":{date},\"group\":{group}") is :funnel(_)
}

test "a funnel has at most 16 steps" {
  step = `{"event":"pay"}`
  sixteen = List.filled(16, step).join(",")
  expect funnel_with("\"steps\":[{sixteen}]") is :funnel(_)
  expect funnel_with("\"steps\":[{sixteen},{step}]") fails Problem { .. }
}

// Other tests read replies with the types that write them, so they wouldn't notice a new spelling.
test "replies are spelled as README.md says" {
  handle = Handle { token: "9f" }
  lost = Lost { late: 1, disqualified: 2, skipped: 0, stalled: 0 }
  steps = [
    StepTotal { event: :start_trial, visitors: 5, median_delay_seconds: none, lost: none },
    StepTotal { event: :pay, visitors: 2, median_delay_seconds: 60, lost },
  ]
  totals = Totals { id: 1, searched: 8, total: 9, steps }
  totals_fields = `"id":1,"searched":8,"total":9,"steps":[{"event":"start_trial","visitors":5},`
    + `{"event":"pay","visitors":2,"median_delay_seconds":60,`
    + `"lost":{"late":1,"disqualified":2,"skipped":0,"stalled":0}}]`
  problem = Problem { id: 1, code: :group_canceled, message: "why" }
  problem_fields = `"id":1,"code":"group_canceled","message":"why"`

  cases: List<(Reply, Text)> = [
    (
      :accepted(Accepted {
        id: 1,
        dropped_out: handle,
        stopped_before: [Handle { ..handle, depth: 0 }],
      }),
      `"accepted","id":1,"dropped_out":"9f","stopped_before":["9f.0"]`,
    ),
    (:accepted(Accepted { id: 1 }), `"accepted","id":1`),
    (:progress(totals), `"progress",` + totals_fields),
    (:done(totals), `"done",` + totals_fields),
    (
      :members(Members { id: 1, total: 3, visitors: [4, 7], more: true }),
      `"members","id":1,"total":3,"visitors":[4,7],"more":true`,
    ),
    (
      :history(HistoryReply { id: 1, events: [Event { kind: :pay, at: 30 }] }),
      `"history","id":1,"events":[{"event":"pay","at":30}]`,
    ),
    (:canceled(CallRef { id: 1 }), `"canceled","id":1`),
    (:released(CallRef { id: 1 }), `"released","id":1`),
    (:failed(problem), `"failed",` + problem_fields),
    (:refused(problem), `"refused",` + problem_fields),
    (
      :goodbye(Problem { ..problem, id: none, code: :idle }),
      `"goodbye","code":"idle","message":"why"`,
    ),
  ]

  for (reply, fields) in cases { expect reply.line() == "\{\"type\":{fields}}\n" }
}

test "events and error codes are spelled as README.md says" {
  expect EventKind.all.map(kind => kind.name).join(" ")
    == "visit_site view_pricing start_trial create_project invite_teammate hit_error "
      + "contact_support cancel_trial pay"
  expect ErrorCode.all.map(code => code.name).sorted().join(" ")
    == "bad_request group_canceled id_in_use idle line_too_long nothing_to_cancel "
      + "nothing_to_release server_full shutting_down too_many_calls unknown_group unknown_visitor"
}

test "any number field may be in quotes from 2^53 up, and not below" {
  request = each(
    `{"op":"cancel","id":N}`,
    `{"op":"history","id":7,"visitor":N}`,
    `{"op":"members","id":7,"group":"9f","limit":N}`,
    `{"op":"funnel","id":7,"from":N,"steps":[{"event":"pay"}]}`,
    `{"op":"funnel","id":7,"within_seconds":N,"steps":[{"event":"pay"}]}`,
    `{"op":"funnel","id":7,"from":0,"steps":[{"event":"pay","within_seconds":N}]}`,
  )
  expect parse_request(request.replace("N", `"9007199254740992"`))
    == parse_request(request.replace("N", "9007199254740992"))
  expect parse_request(request.replace("N", `"9007199254740991"`)) fails Problem {
    code: :bad_request,
    ..,
  }
}
