// One connection's calls. They take turns, a portion each, so a long one holds up no other.
import ./dataset { Dataset }
import ./groups { Group }
import ./protocol {
  Accepted, CallId, CallRef, FunnelRequest, HistoryReply, HistoryRequest, Reason, Reply, Request,
  Totals,
}
import ./search { Search }

const max_calls = 64

pub type PortionSize = Int where 1 <= it <= 100_000

data Running { id: CallId, work: Search }

pub type Session { source: Dataset, portion_size: PortionSize, running: Deque<Running> = Deque() }

pub fn Session.new(source: Dataset, portion_size: PortionSize) -> Session {
  Session { source, portion_size }
}

// Returns the request's first reply. A request that's refused changes nothing.
pub fn Session.answer(edit self, request: Request) -> Reply {
  {
    match request {
      :funnel(asked) => @start_funnel(asked)
      :history(asked) => @history(asked)
      :cancel(call) => @cancel(call.id)
    }
  } catch reason {
    :refused(reason.problem(request.id()))
  }
}

fn Session.start_funnel(edit self, request: FunnelRequest) -> Reply fails Reason {
  @check_unused(request.id)
  if @running.size >= max_calls { fail Reason.too_many_calls }

  work = Search(@source, request.question(), Group.everyone(@source.visitors))
  @running.push_back(Running { id: request.id, work })
  :accepted(Accepted { id: request.id })
}

fn Session.history(self, request: HistoryRequest) -> Reply fails Reason {
  @check_unused(request.id)
  if request.visitor >= @source.visitors { fail Reason.unknown_visitor }
  :history(HistoryReply { id: request.id, events: @source.history(request.visitor).events })
}

fn Session.cancel(edit self, id: CallId) -> Reply fails Reason {
  if not @is_unfinished(id) { fail Reason.nothing_to_cancel }
  @running.retain(call => call.id != id)
  :canceled(CallRef { id })
}

fn Session.check_unused(self, id: CallId) fails Reason {
  if @is_unfinished(id) { fail Reason.id_in_use }
}

fn Session.is_unfinished(self, id: CallId) -> Bool { @running.any(call => call.id == id) }

pub fn Session.has_running_calls(self) -> Bool { not @running.is_empty() }

// Does a portion of the call whose turn it is, and returns what to tell the client. It returns none
// if no call is running.
pub fn Session.take_turn(edit self) -> Reply? fails search.Interrupted {
  var call = try @running.pop_front()
  call.work.advance(@portion_size)
  totals = totals_of(call.id, call.work)
  if call.work.scan.is_finished() { return :done(totals) }

  @running.push_back(call)
  :progress(totals)
}

fn totals_of(id: CallId, work: Search) -> Totals {
  Totals { id, searched: work.scan.taken, total: work.scan.group.size, steps: work.totals() }
}
