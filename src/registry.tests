import bitset { BitSet }
import ./groups { Group }

const call = 1
const handle = Handle { token: "t" }

fn sample_dropouts() -> Dropouts {
  Dropouts {
    dropped_out: Group(BitSet.of([4])),
    stopped_before: [Group(BitSet.of([1, 2])), Group(BitSet.of([4]))],
    by_reason: [BitSet.of([4]), BitSet(), BitSet(), BitSet()].map(members => Group(copy members)),
    trail: [],
  }
}

// Ann has promised a funnel's groups, and Bob is waiting for them.
fn with_bob_waiting(settle: fn(edit Registry, edit Tx, ClientId, ClientId)) {
  var state = Registry {}, tx = Tx.for_test()
  (ann, bob) = (state.join(), state.join())
  state.promise(ann, call, handle.token, 2)
  expect state.look_up(bob, handle) is :pending
  expect not state.has_notices(bob)
    and state.unfinished_groups == 3
    and state.unfinished_funnels == 1
  settle(edit state, edit tx, ann, bob)
  expect state.unfinished_groups == 0 and state.unfinished_funnels == 0
}

test "a finished funnel's handles give its groups" {
  with_bob_waiting((state, tx, ann, bob) => {
    expect state.look_up(bob, Handle { ..handle, depth: 2 }) is :unknown
    state.fulfill(edit tx, ann, call, sample_dropouts())
    expect state.look_up(bob, handle) is :ready(found) and handle.pick(found).has(4)
    outside = Handle { ..handle, depth: 0 }
    expect state.look_up(bob, outside) is :ready(same) and outside.pick(same).size == 2
    expect state.look_up(bob, Handle { token: "guess" }) is :unknown
  })
}

test "a waiter gets the groups once, even if their owner leaves first" {
  with_bob_waiting((state, tx, ann, bob) => {
    expect state.look_up(bob, handle) is :pending
    state.fulfill(edit tx, ann, call, sample_dropouts())
    state.leave(edit tx, ann)
    expect state.take_notices(bob) is [Notice { outcome: :complete(_), .. }]
    expect not state.has_notices(bob)
  })
}

test "a waiter hears when unfinished groups are withdrawn, or their owner leaves" {
  with_bob_waiting((state, tx, ann, bob) => {
    if each(true, false) { state.withdraw(edit tx, ann, call) } else { state.leave(edit tx, ann) }
    expect state.take_notices(bob) is [Notice { outcome: :canceled, .. }]
    expect state.look_up(bob, handle) is :unknown
  })
}

test "a client withdraws only its own groups, and leaves nothing behind" {
  with_bob_waiting((state, tx, ann, bob) => {
    state.withdraw(edit tx, bob, call)
    state.leave(edit tx, bob)
    expect state.promises.has(handle.token)

    for _ in 0..2 { state.leave(edit tx, ann) }
    expect state.promises.is_empty() and state.clients.is_empty()
  })
}
