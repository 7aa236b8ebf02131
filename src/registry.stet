// The groups that handles stand for, which all connections share.
//
// A funnel's groups are promised when its call is accepted, and have no members here until it
// finishes. A client that asks sooner gets a notice at the end. The notice carries the groups
// themselves, so it doesn't matter if their owner releases them before it's read.
import shared_state { SharedState, Table, Tx, Visitor }
import tasks
import ./handles { Handle, Token }
import ./protocol { CallId }
import ./tally { Dropouts }

const notice_added = tasks.Notify.new()

pub shared port Groups = SharedState<Registry>

pub type ClientId = distinct Int

pub type Outcome = complete(Dropouts) | canceled
pub data Notice { token: Token, outcome: Outcome }

// One funnel's groups. `waiters` are the clients that asked while `dropouts` was none.
data Promise { steps: Size, dropouts: Dropouts? = none, waiters: List<ClientId> = [] }

data Client { tokens: Map<CallId, Token> = Map(), notices: List<Notice> = [] }

pub type Registry {
  promises: Table<Token, Promise> = Table(),
  clients: Table<ClientId, Client> = Table(),
  clients_so_far: Int = 0,
  pub readonly unfinished_groups: Int = 0,  // A funnel has one for each step, and one overall.
  pub readonly unfinished_funnels: Int = 0,
}
  claim every client: ClientId { not @clients.has(client) or Int(client) <= @clients_so_far }

  // A funnel's groups belong to one call of one client.
  claim every client: ClientId {
    every call: CallId {
      every token: Token {
        if @owns(client, call, token) {
          @promises.has(token) and every other: ClientId {
            every other_call: CallId {
              if @owns(other, other_call, token) { other == client and other_call == call }
            }
          }
        }
      }
    }
  }

fn Registry.visit_tables(edit self, edit visitor: Visitor) {
  @promises.visit(edit visitor)
  @clients.visit(edit visitor)
}

pub fn new() -> SharedState<Registry> { shared_state.new(Registry {}, Registry.visit_tables) }

// This is woken when the client gets a notice.
pub fn notice_key(client: ClientId) -> tasks.Notify { notice_added.derive(Int(client)) }

spec fn Registry.is_waiting(self, client: ClientId, token: Token) -> Bool {
  @promises.get(token) is some(promise) and promise.waiters.has(client)
}

spec fn Registry.owns(self, client: ClientId, call: CallId, token: Token) -> Bool {
  @clients.get(client) is some(owner) and owner.tokens.get(call) == token
}

// This is also true of a client that has left.
spec fn Registry.was_told(self, client: ClientId, notice: Notice) -> Bool {
  told = @clients.get(client) else return true
  told.notices.last() is some(last) and identical(last, notice)
}

spec fn Registry.notices_of(self, client: ClientId) -> [Notice] {
  if @clients.get(client) is some(found) { found.notices } else { [] }
}

// No client has lost a notice that it had yet to read.
spec fn Registry.keeps_notices(self, before: Registry) -> Bool {
  every client: ClientId {
    before.notices_of(client).size <= @notices_of(client).size
      and every at, notice in before.notices_of(client) {
        identical(@notices_of(client)[at], notice)
      }
  }
}

// No client has any new notice but this one.
spec fn Registry.adds_only(self, before: Registry, notice: Notice) -> Bool {
  every client: ClientId {
    every at in before.notices_of(client).size..@notices_of(client).size {
      identical(@notices_of(client)[at], notice)
    }
  }
}

// The groups that weren't this client's are as they were.
spec fn Registry.keeps_others(self, before: Registry, client: ClientId) -> Bool {
  every token: Token {
    identical(@promises.get(token), before.promises.get(token))
      or any call: CallId { before.owns(client, call, token) }
  }
}

// The call's groups are gone, and each connected client that was waiting for them has a notice.
spec fn Registry.has_withdrawn(self, before: Registry, client: ClientId, call: CallId) -> Bool {
  every token: Token {
    if before.owns(client, call, token) {
      not @promises.has(token) and every waiter: ClientId {
        if before.is_waiting(waiter, token) and @clients.has(waiter) { @has_cancel(waiter, token) }
      }
    }
  }
}

spec fn Registry.has_cancel(self, client: ClientId, token: Token) -> Bool {
  any at in 0..@notices_of(client).size {
    @notices_of(client)[at].token == token and @notices_of(client)[at].outcome is :canceled
  }
}

pub fn Registry.join(edit self) -> ClientId {
  // No two connections share an id, so neither can act for the other.
  claim not (old @clients).has(result) and @clients.has(result)

  @clients_so_far += 1
  client = ClientId(@clients_so_far)
  @clients.put(client, Client {})
  client
}

// Forgets the client, and withdraws its groups. It's safe to repeat.
pub fn Registry.leave(edit self, edit tx: Tx, client: ClientId) {
  claim not @clients.has(client) and @keeps_others(old self, client)
  claim every call: CallId { @has_withdrawn(old self, client, call) }

  calls = @clients.get(client)?.tokens.keys() else return
  for at, call in calls {
    invariant @clients.has(client) and @keeps_others(old self, client)
    invariant every done in calls[..at] { @has_withdrawn(old self, client, done) }
    invariant every other: CallId {
      every token: Token {
        @owns(client, other, token)
          == ((old self).owns(client, other, token) and not calls[..at].has(other))
      }
    }

    invariant every other: CallId {
      every token: Token {
        if @owns(client, other, token) {
          identical(@promises.get(token), (old self).promises.get(token))
        }
      }
    }

    spec before = self
    @withdraw(edit tx, client, call)

    // This keeps the proof of the invariant about `owns` short.
    prove every other: CallId {
      calls[..at + 1].has(other) == (calls[..at].has(other) or other == call)
    }

    // Earlier cancels are still there to be read, and this one is each waiter's last notice.
    prove every waiter: ClientId {
      every token: Token {
        if before.has_cancel(waiter, token) { @has_cancel(waiter, token) }
      }
    }

    prove every waiter: ClientId {
      every token: Token {
        if before.owns(client, call, token)
            and before.is_waiting(waiter, token)
            and @clients.has(waiter) {
          @notices_of(waiter).size > 0
            and @notices_of(waiter)[@notices_of(waiter).size - 1].token == token
            and @has_cancel(waiter, token)
        }
      }
    }

    prove @has_withdrawn(old self, client, call)
  }

  @clients.remove(client)
}

// Promises a call's groups, under a token that's never been used.
pub fn Registry.promise(edit self, client: ClientId, call: CallId, token: Token, steps: Size) {
  require not @promises.has(token)
  claim @owns(client, call, token) and identical(@promises.get(token), some(Promise { steps }))

  @clients.at_to_edit(client).tokens[call] = token
  @promises.put(token, Promise { steps })
  @unfinished_groups += steps + 1
  @unfinished_funnels += 1
}

pub fn Registry.fulfill(
  edit self,
  edit tx: Tx,
  client: ClientId,
  call: CallId,
  dropouts: Dropouts,
) {
  // These groups are what the call's own handles give from now on, and no others change.
  claim every other: Token {
    if (old self).owns(client, call, other) {
      @promises.get(other) is some(kept) and identical(kept.dropouts, some(dropouts))
    } else {
      identical(@promises.get(other), (old self).promises.get(other))
    }
  }

  claim @keeps_notices(old self)
  claim every owned: Token {
    if (old self).owns(client, call, owned) {
      @adds_only(old self, Notice { token: owned, outcome: :complete(dropouts) })
    }
  }

  claim every owned: Token {
    every waiter: ClientId {
      if (old self).owns(client, call, owned) and (old self).is_waiting(waiter, owned) {
        @was_told(waiter, Notice { token: owned, outcome: :complete(dropouts) })
      }
    }
  }

  token = @clients.at(client).tokens.get(call) else panic("the call's groups were promised")
  edit promise = @promises.at_to_edit(token)
  promise.dropouts = dropouts
  @unfinished_groups -= promise.steps + 1
  @unfinished_funnels -= 1
  waiters = replace(edit promise.waiters, [])
  @tell(edit tx, waiters, Notice { token, outcome: :complete(dropouts) })
}

// Removes the groups of one of the client's own calls, if it has any. Unfinished ones are canceled.
pub fn Registry.withdraw(edit self, edit tx: Tx, client: ClientId, call: CallId) {
  // Nobody else's groups are touched, and everyone who was waiting for these hears of it.
  claim every other: Token {
    (old self).owns(client, call, other)
      or identical(@promises.get(other), (old self).promises.get(other))
  }

  claim every owned: Token {
    every waiter: ClientId {
      if (old self).owns(client, call, owned) and (old self).is_waiting(waiter, owned) {
        @was_told(waiter, Notice { token: owned, outcome: :canceled })
      }
    }
  }

  claim every owned: Token {
    if (old self).owns(client, call, owned) {
      not @promises.has(owned) and @adds_only(old self, Notice { token: owned, outcome: :canceled })
    }
  }

  claim @keeps_notices(old self)

  // No client comes or goes, and this one keeps its other calls' groups.
  claim every anyone: ClientId { @clients.has(anyone) == (old @clients).has(anyone) }
  claim every other: CallId {
    every kept: Token {
      @owns(client, other, kept) == ((old self).owns(client, other, kept) and other != call)
    }
  }

  token = @clients.at_to_edit(client).tokens.swap_remove(call) else return
  promise = copy @promises.at(token)
  if promise.dropouts is none {
    @unfinished_groups -= promise.steps + 1
    @unfinished_funnels -= 1
  }

  @promises.remove(token)
  @tell(edit tx, promise.waiters, Notice { token, outcome: :canceled })
}

fn Registry.tell(edit self, edit tx: Tx, waiters: [ClientId], notice: Notice) {
  claim every waiter in waiters { @was_told(waiter, notice) }
  claim @keeps_notices(old self) and @adds_only(old self, notice)
  claim every client: ClientId {
    @clients.has(client) == (old @clients).has(client)
      and identical(@clients.get(client)?.tokens, (old @clients).get(client)?.tokens)
  }

  for waiter in waiters {
    edit client = @clients.get_to_edit(waiter) else continue  // It has left since it asked.
    client.notices.push(notice)
    tx.wake_all(notice_key(waiter))
  }
}

pub type Lookup = ready(Dropouts) | pending | unknown

// Finds the groups of a handle's funnel. After `:pending`, the client will get a notice about its
// token.
pub fn Registry.look_up(edit self, client: ClientId, handle: Handle) -> Lookup {
  // Members are given only once the funnel has finished.
  claim (result is :ready(_))
    == (old @promises.get(handle.token) is some(found)
      and handle.fits(found.steps)
      and found.dropouts is not none)
  claim if result is :ready(given) {
    old @promises.get(handle.token) is some(found)
      and found.dropouts is some(made)
      and identical(given, made)
  }

  claim (result is :unknown)
    == not (old @promises.get(handle.token) is some(found) and handle.fits(found.steps))
  claim if result is :pending { @is_waiting(client, handle.token) }

  // Nobody who's still connected loses their place.
  claim every waiter: ClientId {
    every token: Token {
      if (old self).is_waiting(waiter, token) and @clients.has(waiter) {
        @is_waiting(waiter, token)
      }
    }
  }

  edit promise = @promises.get_to_edit(handle.token) else return :unknown
  if not handle.fits(promise.steps) { return :unknown }
  if promise.dropouts is some(dropouts) { return :ready(dropouts) }

  promise.waiters.retain(waiter => @clients.has(waiter))
  promise.waiters.push_unique(client)
  :pending
}

// Undoes a `look_up` that was pending, whether or not its notice has come.
pub fn Registry.stop_waiting(edit self, client: ClientId, token: Token) {
  // That one wait is gone, and every other keeps its place or its notice.
  claim every waiter: ClientId {
    every other: Token {
      @is_waiting(waiter, other)
        == ((old self).is_waiting(waiter, other) and not (waiter == client and other == token))
    }
  }

  claim identical(
    @notices_of(client),
    (old self).notices_of(client).filter(notice => notice.token != token),
  )
  claim every other: ClientId {
    other == client or identical(@notices_of(other), (old self).notices_of(other))
  }

  // No group changes.
  claim every other: Token {
    identical(@promises.get(other)?.dropouts, (old @promises).get(other)?.dropouts)
  }

  if edit @promises.get_to_edit(token) is some(promise) {
    promise.waiters.retain(waiter => waiter != client)
  }

  @clients.at_to_edit(client).notices.retain(notice => notice.token != token)
}

pub fn Registry.has_notices(self, client: ClientId) -> Bool {
  not @clients.at(client).notices.is_empty()
}

pub fn Registry.take_notices(edit self, client: ClientId) -> List<Notice> {
  claim identical(result[..], (old self).notices_of(client)) and @notices_of(client).is_empty()
  claim every other: ClientId {
    other == client or identical(@notices_of(other), (old self).notices_of(other))
  }

  replace(edit @clients.at_to_edit(client).notices, [])
}
