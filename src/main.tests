// These tests run the real main on a simulated network and clock.
import json
import server/scenarios { write_bytes }
import ./protocol { HistoryReply, Problem, Reply, Totals }

const sample = Dataset { seed: 1, visitors: 300 }

// A search of everyone takes three portions.
fn with_server(scenario: fn()) {
  scenarios.run(
    main,
    settings: ["--listen", "127.0.0.1:8090", "--visitors", "300", "--portion", "100"],
    scenario,
  )
}

// Sends text on the named connection, which stays open, and returns what arrives straight away.
fn send(connection: Str, text: Str) -> List<Reply> {
  received = write_bytes(connection, "{text}\n", 100ms).bytes().utf8_lossy()
  received.lines().map(line => json.decode_strict<Reply>(line))
}

const signup_steps = `[{"event":"start_trial"},{"event":"create_project"},{"event":"pay"}]`

fn signup(id: Int, more: Str = "") -> Text {
  "\{\"op\":\"funnel\",\"id\":{id},\"steps\":{signup_steps}{more}}"
}

// How many of `signup`'s steps someone took, worked out without the server's search.
fn signup_depth(visitor: Size) -> Int {
  var depth = 0
  for event in sample.history(visitor).events {
    if (depth, event.kind) is (0, :start_trial) | (1, :create_project) | (2, :pay) { depth += 1 }
  }

  depth
}

fn visitors_where(has_depth: fn(Int) -> Bool) -> List<Size> {
  List.filled_by(300, visitor => Size(visitor)).filter(visitor => has_depth(signup_depth(visitor)))
}

fn counts_of(totals: Totals) -> List<Int> { totals.steps.map(step => step.visitors) }

test "a visitor's history can be read" with scenarios {
  with_server(() => {
    expected = Reply.history(HistoryReply { id: 1, events: sample.history(299).events })
    expect send("ann", `{"op":"history","id":1,"visitor":299}`) == [expected]
    expect send("ann", `{"op":"history","id":2,"visitor":300}`)
      is [:refused(Problem { code: :unknown_visitor, .. })]
  })
}

test "a mistake is refused, and another protocol is hung up on" with scenarios {
  with_server(() => {
    expect send("ann", `{"op":"dance","id":4}`)
      is [:refused(Problem { id: some(4), code: :bad_request, .. })]
    expect send("ann", `{"op":`) is [:refused(Problem { id: none, code: :bad_request, .. })]
    expect write_bytes("ann", "HELO there\n", 1s).is_closed()
  })
}

test "a funnel streams its totals after each portion" with scenarios {
  with_server(() => {
    [:progress(first), :progress(second), :done(last)] =
      send("ann", signup(1)) else panic("wrong replies")
    expect (first.searched, second.searched, last.searched, last.total) == (100, 200, 300, 300)
    expect counts_of(last) == List.filled_by(3, step => visitors_where(depth => depth > step).size)
  })
}
