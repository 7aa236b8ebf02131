// One connection's calls. They take turns, a portion each, so a long one holds up no other.
import shared_state
import tasks
import ./dataset { Dataset }
import ./funnel { Funnel }
import ./groups { Group, Scan }
import ./handles { Handle, Selection, Token }
import ./protocol {
  Accepted, CallId, CallRef, FunnelRequest, HistoryReply, HistoryRequest, Members, MembersRequest,
  ErrorCode, Reply, Request, Totals,
}
import ./registry { ClientId, Groups, Notice, Registry }
import ./room { Demand, Room }
import ./search { Search }
import ./trails { Trail }

const max_calls = 64

pub type PortionSize = Int where 1 <= it <= 100_000

type Question = funnel(Funnel) | members(limit: Size?)
type Work = searching(Search) | listing(scan: Scan, wanted: Size)

data Waiting { id: CallId, about: Selection, question: Question }
data Running { id: CallId, work: Work }

// However the connection ends, its groups are withdrawn, so nobody is left waiting for them, and
// its room is given back.
pub unique type Session {
  client: ClientId,
  source: Dataset,
  portion_size: PortionSize,
  pub room: Room,
  waiting: List<Waiting> = [],
  running: Deque<Running> = Deque(),
  finished: Set<CallId> = Set(),  // These funnels keep their ids until their groups are released.
} cleanup leave(client)
  // A waiting call shares its id with no other unfinished call.
  claim has_distinct_ids(@waiting)
  claim every call in @waiting {
    every other in @running.items() { other.id != call.id }
  }

spec fn has_distinct_ids(calls: [Waiting]) -> Bool {
  every later in 0..calls.size {
    every earlier in 0..later { calls[earlier].id != calls[later].id }
  }
}

spec fn Session.waiting_for(self, token: Token) -> [Waiting] {
  @waiting.filter(call => call.about.handle.token == token)
}

// Says that this call is about to put this question to the whole of this group, and that a
// funnel goes on from this trail.
spec fn Running.begins(self, id: CallId, question: Question, group: Group, trail: Trail) -> Bool {
  @id == id and match @work {
    :searching(work) => question is :funnel(asked)
      and identical(work.question, asked)
      and identical(work.scan.group, group)
      and identical(work.trail, trail)
      and work.scan.next == 0
    :listing(scan, _) => question is :members(_) and identical(scan.group, group) and scan.next == 0
  }
}

pub fn Session.new(source: Dataset, portion_size: PortionSize) -> Session {
  client = shared_state.change(Groups, (state, _) => state.join())
  room = Room(client, source.visitors, portion_size)
  var session = Session { client, source, portion_size, room }
  session.update_room()
  session
}

fn leave(client: ClientId) {
  shared_state.change(Groups, (state, tx) => state.leave(edit tx, client))
  room.give_back(client)
}

// Returns the request's first reply. A request that's refused changes nothing.
pub fn Session.answer(edit self, request: Request) -> Reply {
  // A request can cancel or release only this connection's call, and only the one that it names.
  claim before Registry.withdraw(_, _, client, call) {
    client == old @client and request is :cancel(named) | :release(named) and call == named.id
  }

  reply = @carry_out(request) catch code { return :refused(code.problem(request.id())) }
  @update_room()
  reply
}

fn Session.carry_out(edit self, request: Request) -> Reply fails ErrorCode {
  match request {
    :funnel(asked) => @start_funnel(asked)
    :members(asked) => @start_members(asked)
    :history(asked) => @history(asked)
    :cancel(call) => @cancel(call.id)
    :release(call) => @release(call.id)
  }
}

fn Session.start_funnel(edit self, request: FunnelRequest) -> Reply fails ErrorCode {
  // The question that's taken on is the one that was asked.
  claim before Session.start(_, id, about, question) {
    id == request.id
      and about?.handle == request.group
      and (about is none or about?.reason == request.reason)
      and (about is none or about?.after_drop == (request.after_drop else false))
      and question is :funnel(asked)
      and asked.steps == request.steps
      and asked.within_seconds == request.within_seconds
      and asked.unless == request.unless
      and asked.from == request.from
  }

  // Each handle in the reply names its own depth.
  claim if succeeds {
    result is :accepted(Accepted { id, dropped_out: some(all), stopped_before: some(by_depth) })
      and id == request.id
      and all.depth is none
      and by_depth.size == request.steps.size
      and every depth, handle in by_depth { handle.token == all.token and handle.depth == depth }
  }

  // Those handles are the ones that are promised, to this call of this connection.
  claim before Registry.promise(_, client, call, _, depths) {
    client == old @client and call == request.id and depths == request.steps.size
  }

  claim if succeeds and result is :accepted(Accepted { dropped_out: some(all), .. }) {
    any Registry.promise(_, _, _, promised, _) returned _ { promised == all.token }
  }

  steps = request.steps.size
  new_question = Question.funnel(request.question())
  if not @room.admits(new_question.demand()) { fail ErrorCode.server_full }

  // A call's own handles are made after it has named its group, so no calls can wait in a circle.
  @start(request.id, request.about(), new_question)

  token = handles.new_token()
  shared_state.change(Groups, (state, _) => state.promise(@client, request.id, token, steps))
  :accepted(Accepted {
    id: request.id,
    dropped_out: Handle { token },
    stopped_before: List.filled_by(steps, depth => Handle { token, depth }),
  })
}

fn Session.start_members(edit self, request: MembersRequest) -> Reply fails ErrorCode {
  claim before Session.start(_, _, about, _) {
    about is some(chosen) and chosen.handle == request.group and chosen.reason == request.reason
  }

  question = Question.members(request.limit)
  if not @room.admits(question.demand()) { fail ErrorCode.server_full }
  @start(request.id, request.about(), question)
  :accepted(Accepted { id: request.id })
}

// Takes on a call about a group, or about everyone.
fn Session.start(edit self, id: CallId, about: Selection?, question: Question) fails ErrorCode {
  // It begins at once only on everyone, or on its pick of the groups that the registry gave.
  claim before Session.run(_, _, _, group, trail) {
    if about is some(chosen) {
      any Registry.look_up(_, _, asked) returned :ready(found) {
        asked == chosen.handle
          and identical(chosen.pick(found), group)
          and identical(chosen.trail(found), trail)
      }
    } else {
      trail.is_empty()
        and every visitor: Size { group.has(visitor) == (visitor < old @source.visitors) }
    }
  }

  claim before Session.run(_, run_id, asked, _, _) { run_id == id and identical(asked, question) }
  claim if succeeds {
    Session.run called
      or (about is some(chosen)
        and identical(@waiting, old @waiting + [Waiting { id, about: chosen, question }]))
  }

  @check_unused(id)
  if @waiting.size + @running.size + @finished.size >= max_calls { fail ErrorCode.too_many_calls }

  selection = about else return @run(id, question, Group.everyone(@source.visitors), [])
  match shared_state.change(Groups, (state, _) => state.look_up(@client, selection.handle)) {
    :ready(dropouts) => @run(id, question, selection.pick(dropouts), selection.trail(dropouts))
    :pending => @waiting.push(Waiting { id, about: selection, question })
    :unknown => fail ErrorCode.unknown_group
  }
}

fn Session.run(edit self, id: CallId, question: Question, group: Group, trail: Trail) {
  proved require every call in @waiting { call.id != id }
  claim @running.size == old @running.size + 1
    and @running[@running.size - 1].begins(id, question, group, trail)
  claim every at in 0..old @running.size { identical(@running[at], (old @running)[at]) }

  work: Work = match question {
    :funnel(asked) => :searching(Search(@source, asked, group, trail))
    :members(limit) => :listing(Scan(group), min(limit else group.size, group.size))
  }

  @running.push_back(Running { id, work })
}

fn Session.history(self, request: HistoryRequest) -> Reply fails ErrorCode {
  @check_unused(request.id)
  if request.visitor >= @source.visitors { fail ErrorCode.unknown_visitor }
  :history(HistoryReply { id: request.id, events: @source.history(request.visitor).events })
}

fn Session.cancel(edit self, id: CallId) -> Reply fails ErrorCode {
  if not @is_unfinished(id) { fail ErrorCode.nothing_to_cancel }
  @forget(id)
  @free_empty_lists()
  :canceled(CallRef { id })
}

fn Session.release(edit self, id: CallId) -> Reply fails ErrorCode {
  if not @finished.has(id) { fail ErrorCode.nothing_to_release }
  @forget(id)
  :released(CallRef { id })
}

// Ends a call and withdraws its groups, which fails any calls that are waiting for them.
fn Session.forget(edit self, id: CallId) {
  claim identical(@waiting, (old @waiting).filter(call => call.id != id))
  claim identical(@running.items(), (old @running.items()).filter(call => call.id != id))
  claim Registry.withdraw called
  claim before Registry.withdraw(_, _, client, call) { client == old @client and call == id }

  // The connection never stops waiting for groups that another of its calls needs.
  claim before Registry.stop_waiting(_, client, token) {
    client == old @client
      and every call in old @waiting { call.id == id or call.about.handle.token != token }
  }

  awaited = @waiting.first_where(call => call.id == id)?.about.handle.token
  @waiting.retain(call => call.id != id)
  if awaited is some(token) and not @waiting.any(call => call.about.handle.token == token) {
    shared_state.change(Groups, (state, _) => state.stop_waiting(@client, token))
  }

  @running.retain(call => call.id != id)
  @finished.swap_remove(id)
  shared_state.change(Groups, (state, tx) => state.withdraw(edit tx, @client, id))
}

// Empty lists would hold on to the memory of the most calls that they ever had.
fn Session.free_empty_lists(edit self) {
  if not @has_unfinished_calls() {
    @waiting = []
    @running = Deque()
  }
}

fn Session.check_unused(self, id: CallId) fails ErrorCode {
  if @is_unfinished(id) or @finished.has(id) { fail ErrorCode.id_in_use }
}

fn Session.is_unfinished(self, id: CallId) -> Bool {
  @waiting.any(call => call.id == id) or @running.any(call => call.id == id)
}

pub fn Session.has_running_calls(self) -> Bool { not @running.is_empty() }

pub fn Session.has_unfinished_calls(self) -> Bool {
  @has_running_calls() or not @waiting.is_empty()
}

// Returns whether `take_turn` has anything to do.
pub fn Session.has_work(self) -> Bool {
  @has_running_calls() or shared_state.read(Groups, state => state.has_notices(@client))
}

// This is woken when another connection gives this one work.
pub fn Session.work_added(self) -> tasks.Notify { registry.notice_key(@client) }

// Starts or fails the calls whose wait is over, and then does a portion of the call whose turn it
// is. Returns what to tell the client. The room for that is kept until `update_room`.
pub fn Session.take_turn(edit self) -> List<Reply> fails search.Interrupted {
  claim before Registry.withdraw(_, _, client, _) { client == old @client }

  var replies = List<Reply>()
  for notice in shared_state.change(Groups, (state, _) => state.take_notices(@client)) {
    replies.append(@end_waits(notice))
  }

  if @running.pop_front() is some(call) { replies.push(@advance(call)) }
  @free_empty_lists()
  replies
}

fn Session.end_waits(edit self, notice: Notice) -> List<Reply> {
  // The calls that wait for other groups go on waiting.
  claim identical(@waiting, (old @waiting).filter(call => call.about.handle.token != notice.token))

  // Those that wait for these groups each begin on their own, and none fails.
  claim if notice.outcome is :complete(dropouts) {
    result.is_empty()
      and @running.size == old @running.size + (old self).waiting_for(notice.token).size
      and every at, call in (old self).waiting_for(notice.token) {
        @running[old @running.size + at].begins(
          call.id,
          call.question,
          call.about.pick(dropouts),
          call.about.trail(dropouts),
        )
      }
  }

  // Or they all fail, and no other call does.
  claim if notice.outcome is :canceled {
    identical(@running.items(), old @running.items())
      and result.size == (old self).waiting_for(notice.token).size
      and every at, call in (old self).waiting_for(notice.token) {
        result[at] is :failed(problem) and problem.id == call.id and problem.code is :group_canceled
      }
  }

  // A call that fails withdraws its own groups, which passes the failure down the chain.
  claim if notice.outcome is :canceled {
    every call in (old self).waiting_for(notice.token) { Session.forget(_, call.id) called }
  }

  ended = @waiting.filter(call => call.about.handle.token == notice.token)
  @waiting.retain(call => call.about.handle.token != notice.token)
  match notice.outcome {
    :complete(dropouts) => {
      for at, call in ended {
        invariant @running.size == old @running.size + at

        @run(call.id, call.question, call.about.pick(dropouts), call.about.trail(dropouts))
      }

      []
    }
    :canceled => {
      spec left = @waiting
      prove every call in ended {
        every other in left { other.id != call.id }
      }

      for call in ended { @forget(call.id) }

      ended.map(call => Reply.failed(ErrorCode.group_canceled.problem(call.id)))
    }
  }
}

fn Session.advance(edit self, take call: Running) -> Reply fails search.Interrupted {
  proved require every other in @waiting { other.id != call.id }

  // A funnel's turn goes on with its own search, under its own id.
  claim before Session.search_portion(_, searched_id, searched) {
    searched_id == call.id and call.work is :searching(own) and identical(searched, own)
  }

  Running { id, work } = take call
  match take work {
    :searching(progress) => @search_portion(id, progress)
    :listing(scan, wanted) => @list_portion(id, scan, wanted)
  }
}

spec fn is_advanced(work: Search) -> Bool {
  any Search.advance(advanced, _) returned _ { identical(advanced, work) }
}

fn Session.search_portion(edit self, id: CallId, take work: Search) -> Reply {
  proved require every call in @waiting { call.id != id }

  // The totals, the groups and the next turn all come from this search, as this portion leaves it.
  claim before Search.advance(given, size) { identical(given, work) and size == old @portion_size }
  claim before Search.totals(counted) { is_advanced(counted) }
  claim before Search.dropouts(counted) { is_advanced(counted) }
  claim if succeeds and result is :progress(_) {
    @running.items().last() is some(Running { id: next_id, work: :searching(next) })
      and next_id == id
      and is_advanced(next)
  }

  // The reply has the search's totals, and says `done` just when its groups have been handed in.
  claim if succeeds {
    result is :progress(totals) | :done(totals)
      and totals.id == id
      and any Search.totals(counted) returned steps {
        totals.steps == steps and totals.searched == counted.scan.taken
      }
  }

  claim if succeeds { (result is :done(_)) == Registry.fulfill called }
  claim before Registry.fulfill(_, _, client, call, groups) {
    client == old @client
      and call == id
      and any Search.dropouts(_) returned made { identical(made, groups) }
  }

  work.advance(@portion_size)
  totals = Totals {
    id,
    searched: work.scan.taken,
    total: work.scan.group.size,
    steps: work.totals(),
  }

  if not work.scan.is_finished() {
    @running.push_back(Running { id, work: :searching(work) })
    return :progress(totals)
  }

  dropouts = work.dropouts()
  shared_state.change(Groups, (state, tx) => state.fulfill(edit tx, @client, id, dropouts))
  @finished.add(id)
  :done(totals)
}

fn Session.list_portion(edit self, id: CallId, take scan: Scan, wanted: Size) -> Reply {
  proved require every call in @waiting { call.id != id }

  visitors = scan.take_portion(min(@portion_size, wanted - scan.taken))
  members = Members { id, total: scan.group.size, visitors, more: scan.taken < wanted }
  if members.more {
    @running.push_back(Running { id, work: :listing(scan, wanted) })
  }

  :members(members)
}

// Keeps room for the calls as they are now. That leaves none for the replies of an earlier turn, so
// they have to be sent first.
pub fn Session.update_room(edit self) {
  var unfinished = @running.map(call => call.work.demand())
  for call in @waiting { unfinished.push(call.question.demand()) }
  @room.keep_for_calls(unfinished, @finished.size)
}

fn Question.demand(self) -> Demand {
  match self {
    :funnel(asked) => :funnel(asked.steps.size)
    :members(limit) => :listing(limit)
  }
}

fn Work.demand(self) -> Demand {
  match self {
    :searching(work) => :funnel(work.question.steps.size)
    :listing(scan, wanted) => :listing(wanted - scan.taken)
  }
}
