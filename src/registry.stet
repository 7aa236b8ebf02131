// The groups that handles stand for, which all connections share.
//
// A funnel's groups are promised when its call is accepted, and have no members here until it
// finishes. A client that asks sooner gets a notice at the end. The notice carries the groups
// themselves, so it doesn't matter if their owner releases them before it's read.
import shared_state { SharedState, Table, Tx, Visitor }
import tasks
import ./groups { Group }
import ./handles { Handle, Token }
import ./protocol { CallId }
import ./tally { Dropouts }

const notice_added = tasks.Notify.new()

pub shared port Groups = SharedState<Registry>

pub type ClientId = distinct Int

pub type Outcome = complete(Dropouts) | canceled
pub data Notice { token: Token, outcome: Outcome }

// One funnel's groups. `waiters` are the clients that asked while `dropouts` was none.
data Promise { steps: Size, dropouts: Dropouts? = none, waiters: List<ClientId> = [] }

data Client { tokens: Map<CallId, Token> = Map(), notices: List<Notice> = [] }

pub type Registry {
  promises: Table<Token, Promise> = Table(),
  clients: Table<ClientId, Client> = Table(),
  clients_so_far: Int = 0,
  pub readonly unfinished_groups: Int = 0,  // A funnel has one for each step, and one overall.
}

fn Registry.visit_tables(edit self, edit visitor: Visitor) {
  @promises.visit(edit visitor)
  @clients.visit(edit visitor)
}

pub fn new() -> SharedState<Registry> { shared_state.new(Registry {}, Registry.visit_tables) }

// This is woken when the client gets a notice.
pub fn notice_key(client: ClientId) -> tasks.Notify { notice_added.derive(Int(client)) }

spec fn Registry.is_waiting(self, client: ClientId, token: Token) -> Bool {
  @promises.get(token) is some(promise) and promise.waiters.has(client)
}

spec fn Registry.owns(self, client: ClientId, call: CallId, token: Token) -> Bool {
  @clients.get(client) is some(owner) and owner.tokens.get(call) == token
}

// This is also true of a client that has left.
spec fn Registry.was_told(self, client: ClientId, notice: Notice) -> Bool {
  told = @clients.get(client) else return true
  told.notices.last() is some(last) and identical(last, notice)
}

pub fn Registry.join(edit self) -> ClientId {
  @clients_so_far += 1
  client = ClientId(@clients_so_far)
  @clients.put(client, Client {})
  client
}

// Forgets the client, and withdraws its groups. It's safe to repeat.
pub fn Registry.leave(edit self, edit tx: Tx, client: ClientId) {
  calls = @clients.get(client)?.tokens.keys() else return
  for call in calls { @withdraw(edit tx, client, call) }
  @clients.remove(client)
}

// Promises a call's groups, under a token that's never been used.
pub fn Registry.promise(edit self, client: ClientId, call: CallId, token: Token, steps: Size) {
  require not @promises.has(token)

  @clients.at_to_edit(client).tokens[call] = token
  @promises.put(token, Promise { steps })
  @unfinished_groups += steps + 1
}

pub fn Registry.fulfill(
  edit self,
  edit tx: Tx,
  client: ClientId,
  call: CallId,
  dropouts: Dropouts,
) {
  claim every owned: Token {
    every waiter: ClientId {
      if (old self).owns(client, call, owned) and (old self).is_waiting(waiter, owned) {
        @was_told(waiter, Notice { token: owned, outcome: :complete(dropouts) })
      }
    }
  }

  token = @clients.at(client).tokens.get(call) else panic("the call's groups were promised")
  edit promise = @promises.at_to_edit(token)
  promise.dropouts = dropouts
  @unfinished_groups -= promise.steps + 1
  waiters = replace(edit promise.waiters, [])
  @tell(edit tx, waiters, Notice { token, outcome: :complete(dropouts) })
}

// Removes the groups of one of the client's own calls, if it has any. Unfinished ones are canceled.
pub fn Registry.withdraw(edit self, edit tx: Tx, client: ClientId, call: CallId) {
  // Nobody else's groups are touched, and everyone who was waiting for these hears of it.
  claim every other: Token {
    (old self).owns(client, call, other)
      or identical(@promises.get(other), (old self).promises.get(other))
  }

  claim every owned: Token {
    every waiter: ClientId {
      if (old self).owns(client, call, owned) and (old self).is_waiting(waiter, owned) {
        @was_told(waiter, Notice { token: owned, outcome: :canceled })
      }
    }
  }

  token = @clients.at_to_edit(client).tokens.swap_remove(call) else return
  promise = copy @promises.at(token)
  if promise.dropouts is none { @unfinished_groups -= promise.steps + 1 }
  @promises.remove(token)
  @tell(edit tx, promise.waiters, Notice { token, outcome: :canceled })
}

fn Registry.tell(edit self, edit tx: Tx, waiters: [ClientId], notice: Notice) {
  claim every waiter in waiters { @was_told(waiter, notice) }

  for waiter in waiters {
    edit client = @clients.get_to_edit(waiter) else continue  // It has left since it asked.
    client.notices.push(notice)
    tx.wake_all(notice_key(waiter))
  }
}

pub type Lookup = ready(Group) | pending | unknown

// Finds a handle's group. After `:pending`, the client will get a notice about its token.
pub fn Registry.look_up(edit self, client: ClientId, handle: Handle) -> Lookup {
  // Members are given only once the funnel has finished.
  claim (result is :ready(_))
    == (old @promises.get(handle.token) is some(found)
      and handle.fits(found.steps)
      and found.dropouts is not none)
  claim if result is :pending { @is_waiting(client, handle.token) }

  edit promise = @promises.get_to_edit(handle.token) else return :unknown
  if not handle.fits(promise.steps) { return :unknown }
  if promise.dropouts is some(dropouts) { return :ready(handle.pick(dropouts)) }

  promise.waiters.retain(waiter => @clients.has(waiter))
  promise.waiters.push_unique(client)
  :pending
}

pub fn Registry.has_notices(self, client: ClientId) -> Bool {
  not @clients.at(client).notices.is_empty()
}

pub fn Registry.take_notices(edit self, client: ClientId) -> List<Notice> {
  replace(edit @clients.at_to_edit(client).notices, [])
}
