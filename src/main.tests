// These tests run the real main on a simulated network and clock.
import json
import server/scenarios { checkpoint, send_sigterm, wait, write_bytes, write_bytes_until }
import ./protocol { HistoryReply, Problem, Reply, Totals }

const sample = Dataset { seed: 1, visitors: 300 }

// A search of everyone takes three portions, a second apart.
fn with_server(scenario: fn()) {
  scenarios.run(
    main,
    settings: [
      "--listen", "127.0.0.1:8090", "--visitors", "300", "--portion", "100", "--pause", "1s",
    ],
    scenario,
  )
}

fn replies_in(received: scenarios.Reply) -> List<Reply> {
  received.bytes().utf8_lossy().lines().map(line => json.decode_strict<Reply>(line))
}

// Sends text on the named connection, which stays open, and returns what arrives straight away.
fn send(connection: Str, text: Str) -> List<Reply> {
  replies_in(write_bytes(connection, "{text}\n", 100ms))
}

// Returns all that arrives in the next 20 seconds, which is time for a few calls to finish.
fn receive(connection: Str) -> List<Reply> {
  replies_in(write_bytes_until(connection, "", 20s, _ => false))
}

// Sums up each reply in a few words, as in "accepted 1, refused 1 id_in_use".
fn outline(replies: [Reply]) -> Text {
  replies
    .map(reply => {
      fields = json.parse(reply.line())
      var words = "{fields.at("type").text()}"
      if fields.at("id").opt_int() is some(id) { words.add(" {id}") }
      if fields.at("code").opt_text() is some(code) { words.add(" {code}") }
      words
    })
    .join(", ")
}

// Sends text, and sums up all that comes of it.
fn ask(connection: Str, text: Str) -> Text { outline(send(connection, text) + receive(connection)) }

fn cancel(id: Int) -> Text { "\{\"op\":\"cancel\",\"id\":{id}}" }

const signup_steps = `[{"event":"start_trial"},{"event":"create_project"},{"event":"pay"}]`

fn signup(id: Int, more: Str = "") -> Text {
  "\{\"op\":\"funnel\",\"id\":{id},\"steps\":{signup_steps}{more}}"
}

// How many of `signup`'s steps someone took, worked out without the server's search.
fn signup_depth(visitor: Size) -> Int {
  var depth = 0
  for event in sample.history(visitor).events {
    if (depth, event.kind) is (0, :start_trial) | (1, :create_project) | (2, :pay) { depth += 1 }
  }

  depth
}

fn visitors_where(has_depth: fn(Int) -> Bool) -> List<Size> {
  List.filled_by(300, visitor => Size(visitor)).filter(visitor => has_depth(signup_depth(visitor)))
}

fn counts_of(totals: Totals) -> List<Int> { totals.steps.map(step => step.visitors) }

test "a visitor's history can be read" with scenarios {
  with_server(() => {
    expected = Reply.history(HistoryReply { id: 1, events: sample.history(299).events })
    expect send("ann", `{"op":"history","id":1,"visitor":299}`) == [expected]
    expect send("ann", `{"op":"history","id":2,"visitor":300}`)
      is [:refused(Problem { code: :unknown_visitor, .. })]
  })
}

test "a mistake is refused, and another protocol is hung up on" with scenarios {
  with_server(() => {
    expect send("ann", `{"op":"dance","id":4}`)
      is [:refused(Problem { id: some(4), code: :bad_request, .. })]
    expect send("ann", `{"op":`) is [:refused(Problem { id: none, code: :bad_request, .. })]
    expect write_bytes("ann", "HELO there\n", 1s).is_closed()
  })
}

test "a funnel streams its totals after each portion" with scenarios {
  with_server(() => {
    replies = send("ann", signup(1)) + receive("ann")
    [:accepted(_), :progress(first), :progress(second), :done(last)] =
      replies else panic("wrong replies")
    expect (first.searched, second.searched, last.searched, last.total) == (100, 200, 300, 300)
    expect counts_of(last) == List.filled_by(3, step => visitors_where(depth => depth > step).size)
  })
}

test "a connection's calls take turns" with scenarios {
  with_server(() => {
    expect ask("ann", "{signup(1)}\n\n{signup(2)}\n{signup(1)}")
      == "accepted 1, accepted 2, refused 1 id_in_use, "
        + "progress 1, progress 2, progress 1, progress 2, done 1, done 2"
  })
}

test "a canceled call says no more, and only its own connection can cancel it" with scenarios {
  with_server(() => {
    expect outline(send("ann", signup(1))) == "accepted 1, progress 1"
    expect outline(send("bob", cancel(1))) == "refused 1 nothing_to_cancel"
    expect ask("ann", cancel(1)) == "canceled 1"
    expect ask("ann", cancel(1)) == "refused 1 nothing_to_cancel"
  })
}

test "a connection has at most 64 calls" with scenarios {
  with_server(() => {
    replies = send("ann", List.filled_by(65, id => signup(id)).join("\n"))
    expect outline(replies[63..65]) == "accepted 63, refused 64 too_many_calls"
  })
}

test "a client is told why its connection ends" with scenarios {
  with_server(() => {
    expect outline(send("long", "\{" + " ".repeat(20_000))) == "goodbye line_too_long"

    _ = ask("quiet", signup(1))
    wait(1h)
    expect outline(receive("quiet")) == "goodbye idle"
  })
}

test "a shutdown doesn't wait for a search" with scenarios {
  with_server(() => {
    _ = send("ann", signup(1))
    since = checkpoint()
    send_sigterm()
    expect since.exit_codes() == [0]
    expect outline(receive("ann")) == "goodbye shutting_down"
  })
}
