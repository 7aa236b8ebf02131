// The text of requests. A funnel's fields are joined with `+`, as in `signup + among(handle)`.

pub fn funnel(id: Int, fields: Str) -> Text { "\{\"op\":\"funnel\",\"id\":{id},{fields}}" }

pub fn members(id: Int, handle: Str, more: Str = "") -> Text {
  "\{\"op\":\"members\",\"id\":{id}{among(handle)}{more}}"
}

pub fn history(id: Int, visitor: Int) -> Text {
  "\{\"op\":\"history\",\"id\":{id},\"visitor\":{visitor}}"
}

pub fn cancel(id: Int) -> Text { "\{\"op\":\"cancel\",\"id\":{id}}" }

pub fn release(id: Int) -> Text { "\{\"op\":\"release\",\"id\":{id}}" }

pub fn one_step(event: Str, more: Str = "") -> Text { "\"steps\":[\{\"event\":\"{event}\"{more}}]" }

pub fn among(handle: Str) -> Text { ",\"group\":\"{handle}\"" }

pub fn because(reason: Str) -> Text { ",\"reason\":\"{reason}\"" }

pub const after_drop = `,"after_drop":true`

pub fn from_second(date: Int) -> Text { ",\"from\":{date}" }
