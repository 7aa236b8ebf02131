// What goes over the wire: one JSON object on each line, in both directions.
import json { Json }
import ./events { Event, EventKind, Seconds }
import ./funnel { Funnel, Step }
import ./handles { Handle, Selection }
import ./reasons { DropReason }
import ./search { StepTotal }

pub const max_steps = 16

// The client picks an id for each request, and every reply to it carries that id.
pub type CallId = Int

pub data CallRef { id: CallId }
pub CallRef is Json

pub type Request =
  | funnel(FunnelRequest)
  | members(MembersRequest)
  | history(HistoryRequest)
  | cancel(CallRef)
  | release(CallRef)

pub Request is Json { tag = :member("op") }

pub fn Request.id(self) -> CallId {
  match self {
    :funnel(request) => request.id
    :members(request) => request.id
    :history(request) => request.id
    :cancel(call) | :release(call) => call.id
  }
}

pub type Steps = List<Step> where 1 <= it.size <= max_steps

pub data FunnelRequest {
  id: CallId,
  group: Handle? = none,  // Without one, the question is about everyone.
  reason: DropReason? = none,
  after_drop: Bool? = none,
  from: Seconds? = none,
  steps: Steps,
  within_seconds: Seconds? = none,
  unless: List<EventKind> = [],
}

pub fn FunnelRequest.question(self) -> Funnel {
  Funnel { steps: @steps, within_seconds: @within_seconds, unless: @unless, from: @from }
}

pub fn FunnelRequest.about(self) -> Selection? {
  Selection { handle: try @group, reason: @reason, after_drop: @after_drop == true }
}

pub data MembersRequest {
  id: CallId,
  group: Handle,
  reason: DropReason? = none,
  limit: Size? = none,
}

pub fn MembersRequest.about(self) -> Selection { Selection { handle: @group, reason: @reason } }

pub data HistoryRequest { id: CallId, visitor: Size }

pub type Reply =
  | accepted(Accepted)
  | progress(Totals)
  | done(Totals)
  | members(Members)
  | history(HistoryReply)
  | canceled(CallRef)
  | released(CallRef)
  | failed(Problem)  // ends a call that was accepted
  | refused(Problem)
  | goodbye(Problem)

pub Reply is Json { tag = :member("type") }

pub data Accepted { id: CallId, dropped_out: Handle? = none, stopped_before: List<Handle>? = none }
pub data Totals { id: CallId, searched: Int, total: Int, steps: List<StepTotal> }
pub data Members { id: CallId, total: Int, visitors: List<Size>, more: Bool }
pub data HistoryReply { id: CallId, events: List<Event> }
pub data Problem { id: CallId?, code: ErrorCode, message: Text }

pub table ErrorCode  | message: Str {
  bad_request        | "a request is one JSON object on one line"
  unknown_visitor    | "no visitor has that number"
  id_in_use          | "another call on this connection has that id"
  too_many_calls     | "this connection has too many calls"
  nothing_to_cancel  | "no unfinished call on this connection has that id"
  nothing_to_release | "no finished funnel on this connection has that id"
  unknown_group      | "that group was canceled or released, or never existed"
  group_canceled     | "the group that this call was waiting for was canceled"
  server_full        | "the server has no room, so try later"
  shutting_down      | "the server is shutting down"
  idle               | "the connection was silent for too long"
  line_too_long      | "the request is too long"
}

pub fn ErrorCode.problem(self, id: CallId?) -> Problem {
  Problem { id, code: self, message: @message }
}

// A mistake in a request is forgiven, but this client may be speaking some other protocol.
pub fn ends_connection(line: [u8]) -> Bool { not line.trim_start().starts_with("\{") }

// Unknown fields are refused, since ignoring a misspelled time limit would give a wrong count.
pub fn parse_request(line: [u8]) -> Request fails Problem {
  // A line that ends its connection is never a request, whatever the decoder makes of it.
  claim if succeeds { not ends_connection(line) }

  request = json.decode_strict<Request>(line) catch e {
    id = json.try_decode<CallRef>(line.utf8_lossy())?.id
    fail Problem { id, code: :bad_request, message: e.public_message() }
  }

  // The decoder skips a byte order mark.
  if ends_connection(line) { fail ErrorCode.bad_request.problem(request.id()) }

  if request.misplaced_field() is some(message) {
    fail Problem { id: request.id(), code: :bad_request, message }
  }

  request
}

// Describes a field that makes no sense beside the others, if there is one.
fn Request.misplaced_field(self) -> Text? {
  match self {
    :funnel(request) => request.misplaced_field()
    :members(request) if request.reason is not none and not names_dropouts(request.group) =>
      needs_dropouts("reason")
    else => none
  }
}

fn FunnelRequest.misplaced_field(self) -> Text? {
  if not names_dropouts(@group) {
    if @reason is not none { return needs_dropouts("reason") }
    if @after_drop == true { return needs_dropouts("after_drop") }
  }

  first = @steps[0]
  has_start = @from is not none or @after_drop == true
  if not has_start and (first.within_seconds is not none or not first.unless.is_empty()) {
    return `"steps": can't begin with a step that has within_seconds or unless`
  }

  none
}

// Those who never entered a funnel have no reason, and no last step.
fn names_dropouts(group: Handle?) -> Bool { group is some(handle) and handle.depth != 0 }

fn needs_dropouts(field: Str) -> Text { "\"{field}\": needs a group other than stopped_before[0]" }

pub fn Reply.line(self) -> Text { json.encode(self) + "\n" }
