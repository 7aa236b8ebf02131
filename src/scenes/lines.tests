// Which lines are requests, which are mistakes, and which end the connection.
import server/scenarios { close, write_bytes, write_bytes_until }
import ../main { with_6000_visitors, with_server }
import ../protocol { Problem }
import ./client { ask, counts_of, last_totals, outline, replies_in, send, start }
import ./questions { signup }
import ./requests { cancel, funnel, history, members, one_step, release }

test "a mistake is refused, and another protocol is hung up on" with scenarios {
  with_server(() => {
    expect send("ann", `{"op":"dance","id":4}`)
      is [:refused(Problem { id: some(4), code: :bad_request, .. })]
    expect send("ann", `{"op":`) is [:refused(Problem { id: none, code: :bad_request, .. })]
    expect write_bytes("ann", "HELO there\n", 1s).is_closed()
  })
}

test "a request may have 16 KB, and no more" with scenarios {
  with_server(() => {
    expect outline(send("ann", cancel(1).pad_end(16_384))) == "refused 1 nothing_to_cancel"
    expect outline(send("ann", cancel(1).pad_end(16_385))) == "goodbye line_too_long"
  })
}

test "a request after spaces is answered, and the connection stays open" with scenarios {
  with_6000_visitors(() => {
    expect counts_of(last_totals(ask("ann", "  " + funnel(1, one_step("pay"))))) == [927]
    expect outline(send("ann", release(1))) == "released 1"
  })
}

const byte_order_mark: [u8] = [0xEF, 0xBB, 0xBF]

test "a request after a byte order mark is refused, and ends the connection" with scenarios {
  with_6000_visitors(() => {
    request = each(funnel(1, one_step("pay")), history(1, 0))
    received = write_bytes_until("ann", concat([byte_order_mark, request, "\n"]), 20s, _ => false)
    expect outline(replies_in(received)) == "refused 1 bad_request" and received.is_closed()
  })
}

test "whatever comes before a request, it's never carried out if it ends the connection"
    with scenarios {
  with_server(pause: "0s", () => {
    handle = start("owner", funnel(1, signup))
    request = each(funnel(1, signup), members(1, handle), history(1, 0), cancel(1), release(1))

    // These are each single byte, and the characters that some readers take for nothing.
    prefixes = List.filled_by(256, byte => List.filled(1, u8(byte)))
      + ["\u{feff}", " \u{feff}", "\u{feff} ", "\u{a0}", "\u{200b}"].map(text => copy text.bytes)
    for prefix in prefixes {
      received = write_bytes("ann", concat([prefix, request, "\n"]), 1s)
      if received.is_closed() {
        expect replies_in(received) is [:refused(Problem { code: :bad_request, .. })]
      }

      close("ann")
    }
  })
}
