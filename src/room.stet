// The room that's kept in memory, so that an accepted call can always be answered in full.
//
// Work is taken on before it uses its memory, so room is kept for it meanwhile: for each
// connection's buffers and its calls' next portion, and for the groups that unfinished funnels are
// still building. A newcomer, a call or a larger buffer is let in only if it fits beside all that.
//
// Every size is in bytes. They're estimates from above, which the scripts in test/ check.
import shared_state { SharedState, Table, Visitor }
import server/config
import ./protocol
import ./reasons { DropReason }
import ./registry { ClientId, Groups }

// For a connection's buffers, besides its stack. They're small while its client sends little at
// once, and reads what it's sent. Otherwise the listener may read 64 KB ahead.
pub const for_small_buffers = 12 << 10
pub const for_large_buffers = 112 << 10

// For the connections that are being accepted or turned away, which have no room of their own.
const for_arrivals = 1 << 20

// A new call leaves this much beside these funnels, so that a server that's full of calls can still
// talk to newcomers. While a portion is searched, `fits` counts about 1 MB of it twice.
fn for_newcomers(funnels: Int) -> Int { min(funnels, 5) * (1 << 20) }

// For the groups that this many funnels are still building.
fn for_groups(visitors: Int, funnels: Int, groups: Int) -> Int {
  group_size = visitors / 8

  // While it's built, a group may take twice its size, and its step counts delays.
  building = groups * (2 * group_size + (256 << 10))

  // Each funnel also builds a group for each reason, which is copied with the others.
  by_reason = DropReason.all.size * group_size * (2 * funnels + min(funnels, 1))

  // A funnel's groups are copied as it finishes, which only one does at a time. Each copy is
  // briefly there twice.
  finishing = (min(groups, protocol.max_steps + 1) + min(funnels, 1)) * group_size

  building + by_reason + finishing
}

// What finished funnels' groups take, roughly. A group has a bit for each visitor, and a funnel of
// a few steps has about eight groups, so that's a byte for each visitor.
fn size_of_finished(visitors: Int, funnels: Int) -> Int { funnels * visitors }

// An unfinished call, as far as its room goes. A listing has at most `limit` members left to send.
pub type Demand = funnel(steps: Size) | listing(limit: Int?)

// For one portion of a call, which has at most this many visitors.
fn Demand.for_portion(self, visitors: Int) -> Int {
  match self {
    // The longest funnel takes about 145 bytes for each visitor.
    :funnel(_) => 150 * visitors

    // A listing takes about half of this once its reply has been built.
    :listing(limit) => (1 << 10) + 48 * min(visitors, limit else visitors)
  }
}

// The room that's kept for each connection, which all connections share.
pub shared port Rooms = SharedState<Ledger>

pub type Ledger { by_client: Table<ClientId, Int> = Table(), pub readonly total: Int = 0 }

fn Ledger.visit_tables(edit self, edit visitor: Visitor) { @by_client.visit(edit visitor) }

pub fn new_ledger() -> SharedState<Ledger> { shared_state.new(Ledger {}, Ledger.visit_tables) }

pub fn Ledger.kept_for(self, client: ClientId) -> Int { @by_client.get(client) else 0 }

// Keeps this much for the client, in place of what was kept before.
pub fn Ledger.keep(edit self, client: ClientId, bytes: Int) {
  @total += bytes - @kept_for(client)
  @by_client.put(client, bytes)
}

// It's safe to repeat.
fn Ledger.forget(edit self, client: ClientId) {
  @total -= @kept_for(client)
  @by_client.remove(client)
}

// Returns whether `more` bytes fit, and the groups of any new funnel of this many steps. They have
// to fit beside all the room that's kept, and what's in use for good, such as finished groups and
// the connections' stacks. It's false at 70% of the limit, and the runtime stops tasks from 75%.
fn fits(visitors: Int, more: Int, new_steps: Size? = none) -> Bool {
  building = shared_state.read(Groups, state => {
    funnels = state.unfinished_funnels + if new_steps is none { 0 } else { 1 }
    groups = state.unfinished_groups + (new_steps.map(steps => steps + 1) else 0)
    for_groups(visitors, funnels, groups)
  })

  connections = shared_state.read(Rooms, ledger => ledger.total)
  config.has_memory_for_growth(building + connections + for_arrivals + more)
}

pub fn admits_newcomer(visitors: Int) -> Bool { fits(visitors, for_small_buffers) }

// One connection's room, which is kept until `give_back`.
pub unique type Room {
  client: ClientId,
  visitors: Int,
  portion_size: Int,
  for_calls: Int = 0,  // What its calls need, including any large buffers.
  pub readonly has_large_buffers: Bool = false,
}

// It keeps nothing until the first `keep_for_calls`.
pub fn Room.new(client: ClientId, visitors: Int, portion_size: Int) -> Room {
  Room { client, visitors, portion_size: min(portion_size, visitors) }
}

pub fn give_back(client: ClientId) {
  shared_state.change(Rooms, (ledger, _) => ledger.forget(client))
}

fn Room.kept(self) -> Int { shared_state.read(Rooms, ledger => ledger.kept_for(@client)) }

// A connection holds one portion at a time, while it's searched or until the client has read it. So
// a new call needs only what its portion takes beyond the room that's already kept.
pub fn Room.admits(self, call: Demand) -> Bool {
  more = max(for_large_buffers + call.for_portion(@portion_size) - @kept(), 0)
  spare = for_newcomers(shared_state.read(Groups, state => state.unfinished_funnels))
  fits(@visitors, more + spare, if call is :funnel(steps) { some(steps) } else { none })
}

// Keeps room for these calls, in place of the calls that it was kept for before.
//
// With room for large buffers, nothing that a connection sends can find it short. So it has that
// while it has calls to lose, or groups that take more than the buffers would.
pub fn Room.keep_for_calls(edit self, unfinished: [Demand], finished_funnels: Int) {
  var largest_portion = 0
  for call in unfinished {
    largest_portion = max(largest_portion, call.for_portion(@portion_size))
  }

  has_large_groups = size_of_finished(@visitors, finished_funnels) >= for_large_buffers
  @for_calls = if not unfinished.is_empty() {
    for_large_buffers + largest_portion
  } else if has_large_groups {
    for_large_buffers
  } else {
    0
  }

  @update_ledger()
}

// Keeps room for large buffers from now on, or returns false if there's none.
pub fn Room.grow_buffers(edit self) -> Bool {
  more = for_large_buffers - @kept()
  if more > 0 and not fits(@visitors, more) { return false }
  @has_large_buffers = true
  @update_ledger()
  true
}

pub fn Room.shrink_buffers(edit self) {
  @has_large_buffers = false
  @update_ledger()
}

fn Room.update_ledger(self) {
  bytes = max(@for_calls, if @has_large_buffers { for_large_buffers } else { for_small_buffers })
  if bytes != @kept() {
    shared_state.change(Rooms, (ledger, _) => ledger.keep(@client, bytes))
  }
}
