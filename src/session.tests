// Runs several connections' sessions in a generated order, beside a plain list of their calls.
import ./funnel { Step }
import ./plain
import ./protocol { Problem }
import ./reasons { DropReason }
import ./room { Rooms }

with Groups = registry.new(), Rooms = room.new_ledger()

const source = Dataset { seed: 5, visitors: 12 }
const portion_size = 5

// These have different groups, so an answer from the wrong one shows.
const questions: List<Funnel> = [
  Funnel { steps: [Step { event: :visit_site }, Step { event: :pay }] },
  Funnel { steps: [Step { event: :start_trial }, Step { event: :pay }], within_seconds: 604_800 },
  Funnel { steps: [Step { event: :visit_site }, Step { event: :view_pricing }], unless: [:pay] },
  Funnel { steps: [Step { event: :visit_site }, Step { event: :pay }], from: 3_000_000 },
]

// With only three connections and ids, and four questions, steps often meet.
type Few = Int where 0 <= it <= 2
type Asked = Int where 0 <= it <= 3

// One of the handles of a recent funnel, where a depth of 2 is one that it doesn't have.
data Pick { funnels_back: Few, depth: Few? }

// This has an action of its own, since a reason often leaves too few for a second portion.
data FollowUp { reason: DropReason? = none, after_drop: Bool = false }

type Action =
  | ask(id: Few, question: Asked)
  | ask_about(id: Few, question: Asked, group: Pick)
  | list(id: Few, group: Pick)
  | follow_up(id: Few, question: Asked?, group: Pick, how: FollowUp)
  | cancel(id: Few)
  | release(id: Few)
  | take_turn
  | reconnect

type Stage = unfinished | answered | released | canceled

// A call that was accepted. The model knows its whole group from the start.
data Call {
  client: Few,
  id: CallId,
  question: Funnel?,  // A listing has none.
  handle: Handle?,
  parent: Size?,  // The position of the call that makes its group.
  visitors: List<Size>,
  after: plain.LastSteps? = none,
  reported: Size = 0,
  stage: Stage = :unfinished,
}

type World { sessions: List<Session>, calls: List<Call> = [] }

// Returns the position of the call that's using this id.
fn World.find(self, client: Few, id: CallId) -> Size? {
  @calls.find_where(
    call => call.client == client and call.id == id and call.stage is :unfinished | :answered
  )
}

fn World.is_busy(self, client: Int) -> Bool {
  @calls.any(call => call.client == client and call.stage is :unfinished)
}

// Returns the tokens of the funnels that have ended while this client's calls wait for them.
fn World.ended_waits(self, client: Int) -> List<Token> {
  tokens = @calls.filter_map(call => {
    parent = @calls[try call.parent]
    is_waiting = call.client == client
      and call.stage is :unfinished
      and @sessions[client].waiting.any(waiting => waiting.id == call.id)
    if is_waiting and parent.stage is not :unfinished { parent.handle?.token } else { none }
  })

  Set.of(tokens).keys().sorted()
}

// This reads a client's notices from a copy of the registry, so they stay to be acted on.
fn notice_tokens(client: ClientId) -> List<Token> {
  var state = shared_state.read(Groups, state => state)
  state.take_notices(client).map(notice => notice.token)
}

fn room_kept_for(session: Session) -> Int {
  shared_state.read(Rooms, ledger => ledger.kept_for(session.client))
}

fn refusal(code: ErrorCode, id: CallId) -> Reply { :refused(code.problem(id)) }

fn World.start(
  edit self,
  client: Few,
  id: CallId,
  question: Funnel?,
  pick: Pick?,
  how: FollowUp = FollowUp {},
) {
  var call = Call { client, id, question, handle: none, parent: none, visitors: [] }
  var group: Handle? = none, is_known = true

  // These are refused with a depth of 0, before a session sees them.
  FollowUp { reason, after_drop } = if pick?.depth == 0 { FollowUp {} } else { how }
  if pick is some(Pick { funnels_back, depth }) {
    funnels =
      List.filled_by(@calls.size, at => Size(at)).filter(at => @calls[at].handle is not none)
    if funnels.is_empty() { return }
    at = funnels[funnels.size - 1 - funnels_back % funnels.size]
    parent = @calls[at]
    (some(asked), some(handle)) = (parent.question, parent.handle) else panic("it's a funnel")
    group = Handle { ..handle, depth }
    is_known = parent.stage is :unfinished | :answered and depth != 2
    call.parent = at
    call.visitors = plain.dropouts(source, asked, parent.visitors, depth, reason, parent.after)
    if after_drop {
      call.after = plain.last_steps(source, asked, parent.visitors, parent.after)
    }
  } else {
    call.visitors = plain.everyone(source)
  }

  request: Request = if question is some(Funnel { steps, within_seconds, unless, from }) {
    :funnel(FunnelRequest { id, group, reason, after_drop, from, steps, within_seconds, unless })
  } else {
    :members(MembersRequest { id, group: group else panic("a listing has a group"), reason })
  }

  reply = @sessions[client].answer(request)
  if @find(client, id) is not none {
    expect reply == refusal(:id_in_use, id)
  } else if not is_known {
    expect reply == refusal(:unknown_group, id)
  } else {
    :accepted(accepted) = reply else panic("a valid call was refused")
    expect accepted.id == id and (accepted.dropped_out is none) == (question is none)
    @calls.push(Call { ..call, handle: accepted.dropped_out })
  }
}

fn World.end(edit self, client: Few, id: CallId, is_cancel: Bool) {
  call = CallRef { id }
  reply = @sessions[client].answer(if is_cancel { :cancel(call) } else { :release(call) })
  found = @find(client, id)
  if is_cancel and found is some(at) and @calls[at].stage is :unfinished {
    expect reply == :canceled(call)
    @calls[at].stage = :canceled
  } else if not is_cancel and found is some(at) and @calls[at].stage is :answered {
    expect reply == :released(call)
    @calls[at].stage = :released
  } else {
    expect reply == refusal(if is_cancel { :nothing_to_cancel } else { :nothing_to_release }, id)
  }
}

fn World.take_turn(edit self, client: Few) {
  // A turn gives back no room, since its replies haven't been sent yet.
  kept = room_kept_for(@sessions[client])
  replies = @sessions[client].take_turn()
  expect room_kept_for(@sessions[client]) == kept
  @sessions[client].update_room()

  for reply in replies {
    id = match reply {
      :progress(totals) | :done(totals) => totals.id
      :members(members) => members.id
      :failed(Problem { id: some(failed), .. }) => failed
      else => panic("a turn gave some other reply")
    }

    at = @find(client, id) else panic("a call that has ended got a reply")
    parent_stage = @calls[at].parent.map(parent => @calls[parent].stage)
    edit call = @calls[at]
    expect call.stage is :unfinished

    // A call fails only if its own group was canceled, and otherwise waits until that's complete.
    expect parent_stage != :unfinished
    if parent_stage == :canceled {
      expect reply == :failed(ErrorCode.group_canceled.problem(id))
      call.stage = :canceled
    } else {
      expect reply == call.next_portion()
    }
  }
}

fn Call.next_portion(edit self) -> Reply {
  first = @reported
  total = @visitors.size
  @reported = min(first + portion_size, total)
  more = @reported < total
  question = @question else {
    if not more { @stage = :released }
    return :members(Members { id: @id, total, visitors: @visitors[first..@reported], more })
  }

  steps = plain.totals(source, question, @visitors[..@reported], @after)
  totals = Totals { id: @id, searched: @reported, total, steps }
  if more { return :progress(totals) }
  @stage = :answered
  :done(totals)
}

fn World.reconnect(edit self, client: Few) {
  @sessions[client] = Session(source, portion_size)
  for edit call in @calls {
    if call.client != client { continue }
    if call.stage is :unfinished { call.stage = :canceled }
    if call.stage is :answered { call.stage = :released }
  }
}

fn World.act(edit self, client: Few, action: Action) {
  match action {
    :ask(id, question) => @start(client, id, questions[question], none)
    :ask_about(id, question, group) => @start(client, id, questions[question], group)
    :list(id, group) => @start(client, id, none, group)
    :follow_up(id, question, group, how) =>
      @start(client, id, question.map(at => copy questions[at]), group, how)
    :cancel(id) => @end(client, id, is_cancel: true)
    :release(id) => @end(client, id, is_cancel: false)
    :take_turn => @take_turn(client)
    :reconnect => @reconnect(client)
  }

  for owner, each_session in @sessions {
    expect each_session.has_unfinished_calls() == @is_busy(owner)

    // Room for a portion and the largest buffers is kept for exactly the connections that have
    // unfinished calls.
    if @is_busy(owner) {
      expect room_kept_for(each_session) > room.for_large_buffers
    } else {
      expect room_kept_for(each_session) == room.for_small_buffers
    }

    // A connection has one notice for each wait that's over, and no others.
    expect notice_tokens(each_session.client).sorted() == @ended_waits(owner)
  }

  expect shared_state.read(Rooms, ledger => ledger.total)
    == @sessions.sum(each_session => room_kept_for(each_session))

  // The memory that's set aside is for exactly the unfinished funnels.
  funnels = @calls.count(call => call.question is not none and call.stage is :unfinished)
  expect shared_state.read(Groups, state => state.unfinished_groups) == 3 * funnels
  expect shared_state.read(Groups, state => state.unfinished_funnels) == funnels
}

test "sessions agree with a plain list of calls, and leave none waiting" (
  actions: [(Few, Action); 40],
) {
  var world = World { sessions: List.filled_by(3, _ => Session(source, portion_size)) }
  for (client, action) in actions { world.act(client, action) }

  // As in the server, a connection takes a turn only when it says that it has work.
  while world.sessions.find_where(each_session => each_session.has_work()) is some(client) {
    world.act(client, :take_turn)
  }

  expect world.calls.all(call => call.stage is not :unfinished)
}

test "the questions have different groups" {
  groups = questions.map(question => plain.dropouts(source, question, plain.everyone(source), none))
  expect Set.of(groups).size == 4 and groups.all(group => not group.is_empty())
  expect groups.any(group => group.size > portion_size)
}

// Otherwise the limit on a connection's calls wouldn't limit its notices.
test "a canceled wait leaves no notice" {
  var world = World { sessions: List.filled_by(3, _ => Session(source, portion_size)) }
  world.act(0, :ask(0, 0))
  world.act(1, :list(0, Pick { funnels_back: 0, depth: none }))

  // The funnel may end before the wait is canceled, or after.
  for client in each([Few(0), 1], [Few(1), 0]) { world.act(client, :cancel(0)) }
  expect not world.sessions[1].has_work()
}
