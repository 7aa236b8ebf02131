// These tests run the real main on a simulated network and clock.
import server/scenarios { write_bytes }
import ./protocol { HistoryReply, Reply }

const sample = Dataset { seed: 1, visitors: 300 }

fn with_server(scenario: fn()) {
  scenarios.run(main, settings: ["--listen", "127.0.0.1:8090", "--visitors", "300"], scenario)
}

// Sends a line on the named connection, which stays open, and returns what arrives straight away.
fn send(connection: Str, line: Str) -> Text {
  write_bytes(connection, "{line}\n", 1s).bytes().utf8_lossy()
}

test "a visitor's history can be read" with scenarios {
  with_server(() => {
    expected = Reply.history(HistoryReply { id: 1, events: sample.history(299).events })
    expect send("ann", `{"op":"history","id":1,"visitor":299}`) == expected.line()
    expect send("ann", `{"op":"history","id":2,"visitor":300}`).contains(`"unknown_visitor"`)
  })
}

test "a mistake is refused, and another protocol is hung up on" with scenarios {
  with_server(() => {
    expect send("ann", `{"op":"dance","id":4}`)
      .starts_with(`{"type":"refused","id":4,"code":"bad_request"`)
    expect send("ann", `{"op":`).starts_with(`{"type":"refused","code":"bad_request"`)
    expect write_bytes("ann", "HELO there\n", 1s).is_closed()
  })
}
