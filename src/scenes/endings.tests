// How a connection ends, and what becomes of its calls and its groups.
import runtime
import tasks
import server/scenarios { checkpoint, close, send_sigterm, wait, write_bytes, write_bytes_until }
import ../main { with_server }
import ./client { ask, outline, receive, replies_in, send, start }
import ./questions { signup, strict_trial }
import ./requests { among, cancel, funnel, members }

test "a client is told why its connection ends" with scenarios {
  with_server(() => {
    expect outline(send("long", "\{" + " ".repeat(20_000))) == "goodbye line_too_long"

    _ = ask("quiet", funnel(1, signup))
    wait(1h)
    expect outline(receive("quiet")) == "goodbye idle"
  })
}

test "silence is allowed for an hour, or for a minute partway through a request" with scenarios {
  with_server(() => {
    (sent, allowed) = each(("", 1h), (`{"op":`, 1m))
    _ = write_bytes("ann", "{cancel(1)}\n{sent}", 100ms)
    wait(allowed - 30s)
    expect outline(receive("ann")) == ""
    expect outline(receive("ann")) == "goodbye idle"
  })
}

test "a connection isn't idle while its call waits" with scenarios {
  with_server(portion: "200", pause: "2h", () => {
    _ = send("bob", members(1, start("ann", funnel(1, signup))))
    wait(2h)
    expect outline(receive("bob")) == "members 1, goodbye idle"
  })
}

test "a shutdown doesn't wait for a search" with scenarios {
  with_server(() => {
    _ = send("ann", funnel(1, signup))
    since = checkpoint()
    send_sigterm()
    expect since.exit_codes() == [0]
    expect outline(receive("ann")) == "goodbye shutting_down"
  })
}

test "a full server turns newcomers away, and answers those that it has" with scenarios {
  with_server(() => {
    _ = send("ann", funnel(1, signup))
    _ = send("bob", cancel(1))
    runtime.simulate_memory_shortage(true)
    expect outline(send("cy", cancel(1))) == "goodbye server_full"
    expect outline(send("bob", funnel(1, signup))) == "refused 1 server_full"

    // Only a connection with a call already has room to send a lot at once.
    long_request = cancel(2).pad_end(16_000)
    expect outline(send("bob", long_request)) == "goodbye server_full"
    expect outline(ask("ann", long_request)) == "refused 2 nothing_to_cancel, progress 1, done 1"
  })
}

test "a connection that has sent a lot at once ends as any other does" with scenarios {
  with_server(() => {
    _ = send("ann", cancel(1).pad_end(16_000))
    if each(true, false) {
      send_sigterm()
      expect outline(receive("ann")) == "goodbye shutting_down"
    } else {
      wait(1h - 30s)
      expect outline(receive("ann")) == ""
      expect outline(receive("ann")) == "goodbye idle"
    }
  })
}

test "a line that ends the connection doesn't cut off an earlier call" with scenarios {
  with_server(() => {
    text = "{funnel(1, signup)}\nHELO there\n{cancel(1)}\n"
    received = write_bytes_until("ann", text, 20s, _ => false)
    expect outline(replies_in(received))
      == "accepted 1, refused bad_request, progress 1, progress 1, done 1"
    expect received.is_closed()
  })
}

test "a stray space doesn't cut off a call that waits for over a minute" with scenarios {
  with_server(portion: "200", pause: "5m", () => {
    _ = write_bytes("bob", members(1, start("ann", funnel(1, signup))) + "\n ", 100ms)
    wait(5m)
    expect outline(receive("bob")) == "members 1, goodbye idle"
  })
}

test "however a client's input ends, its calls get the same answers first" with scenarios {
  (ending, last_words) = each(
    (Text("HELO there\n"), ""),
    (Text("\u{feff}{cancel(1)}\n"), ""),
    (Text(" "), "goodbye idle"),
    (Text(`{"op":"cancel","id":1`), "goodbye idle"),
    (cancel(1).pad_end(20_000) + "\n", "goodbye line_too_long"),
  )

  // One call runs for two minutes, and the others wait as long for their group.
  with_server(pause: "1m", () => {
    handle = start("owner", funnel(1, strict_trial))
    calls = [funnel(1, signup), funnel(2, signup + among(handle)), members(3, handle)].join("\n")
    [calm, ended] = tasks.map([("ann", Text("")), ("bob", ending)], ((client, more)) => {
      write_bytes_until(client, "{calls}\n{more}", 15m, _ => false)
    }) else panic("there are two clients")

    // Only the handles in `accepted` differ.
    expected = replies_in(calm)[3..]
    found = replies_in(ended)[3..].filter(reply => reply is not :refused(_))
    expect expected.count(reply => reply is :done(_)) == 2
    expect found.first_items(expected.size) == expected
    expect outline(found[expected.size..]) == last_words and ended.is_closed()
  })
}

test "a lost connection cancels its unfinished groups" with scenarios {
  with_server(() => {
    handle = start("ann", "{funnel(1, signup)}\n{funnel(2, signup)}")
    _ = start("bob", funnel(1, signup + among(handle)))
    close("ann")
    expect outline(receive("bob")) == "failed 1 group_canceled"
  })
}

test "an owner that stops reading is dropped, so its waiters aren't stuck" with scenarios {
  with_server(portion: "1", () => {
    handle = start("ann", "{funnel(1, signup)}\n{funnel(2, signup)}")
    _ = start("bob", funnel(1, signup + among(handle)))
    wait(15m)
    expect outline(receive("bob")) == "failed 1 group_canceled"
  })
}

test "a finished funnel's groups go when its connection does" with scenarios {
  with_server(() => {
    handle = start("ann", funnel(1, signup))
    _ = receive("ann")
    close("ann")
    wait(1s)
    expect outline(ask("bob", members(1, handle))) == "refused 1 unknown_group"
  })
}
