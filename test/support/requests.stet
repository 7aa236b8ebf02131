// The requests that the scripts send, each a whole line.

pub fn history(visitor: Int) -> Text {
  "\{\"op\":\"history\",\"id\":{visitor},\"visitor\":{visitor}}\n"
}

pub fn members(handle: Str, more: Str = "") -> Text {
  "\{\"op\":\"members\",\"id\":1,\"group\":\"{handle}\"{more}}\n"
}

pub fn funnel(id: Int, steps: Size) -> Text {
  visits = List.filled(steps, `{"event":"visit_site"}`).join(",")
  "\{\"op\":\"funnel\",\"id\":{id},\"steps\":[{visits}]}\n"
}

// README.md's first funnel. Some drop out of it for each reason.
pub const trial_funnel = `{"op":"funnel","id":1,"within_seconds":604800,"unless":["cancel_trial"],`
  + `"steps":[{"event":"start_trial"},{"event":"create_project"},{"event":"invite_teammate"},`
  + `{"event":"pay"}]}`
  + "\n"

// How many of the default million visitors reach each of its steps.
pub const trial_counts: List<Int> = [599_634, 368_817, 187_117, 72_462]

pub fn with_id(request: Str, id: Int) -> Text { request.replace(`"id":1,`, "\"id\":{id},") }

pub const pay_funnel = `{"op":"funnel","id":1,"steps":[{"event":"pay"}]}` + "\n"

// Adds a group to a funnel's request.
pub fn among(request: Str, handle: Str, more: Str = "") -> Text {
  "\{\"group\":\"{handle}\"{more},{request[1..]}"
}

// Does that, and asks what its members did after their last step.
pub fn after_drop(request: Str, handle: Str, more: Str = "") -> Text {
  among(request, handle, ",\"after_drop\":true{more}")
}

pub fn from_second(request: Str, date: Int) -> Text { "\{\"from\":{date},{request[1..]}" }

pub fn longest_funnel(id: Int) -> Text { funnel(id, 16) }
