// One connection's calls: their turns, their ids and their number, and how they're ended.
import server/scenarios { write_bytes }
import ../main { with_6000_visitors, with_server }
import ../protocol { Problem }
import ./client { ask, counts_of, last_totals, outline, receive, send, start }
import ./questions { expect_all_dropouts, finish_trial, signup }
import ./requests { among, because, cancel, funnel, history, members, one_step, release }

test "a connection's calls take turns" with scenarios {
  with_server(() => {
    expect outline(ask("ann", "{funnel(1, signup)}\n\n{funnel(2, signup)}\n{funnel(1, signup)}"))
      == "accepted 1, accepted 2, refused 1 id_in_use, "
        + "progress 1, progress 2, progress 1, progress 2, done 1, done 2"
  })
}

test "half a request doesn't hold up a call" with scenarios {
  with_server(() => {
    _ = write_bytes("ann", "{funnel(1, signup)}\n\{\"op\":\"release\",", 100ms)
    expect outline(receive("ann")) == "progress 1, done 1"
    expect outline(send("ann", `"id":1}`)) == "released 1"
  })
}

test "a stream of requests or blank lines doesn't hold up a call" with scenarios {
  with_server(pause: "0s", () => {
    filler = each("", history(2, 300))
    replies = ask("ann", "{funnel(1, signup)}\n" + "{filler}\n".repeat(400) + release(1))
    expect outline(replies.filter(reply => reply is not :refused(Problem { id: some(2), .. })))
      == "accepted 1, progress 1, progress 1, done 1, released 1"
  })
}

test "a canceled call says no more, and only its own connection can cancel it" with scenarios {
  with_server(() => {
    expect outline(send("ann", funnel(1, signup))) == "accepted 1, progress 1"
    expect outline(send("bob", cancel(1))) == "refused 1 nothing_to_cancel"
    expect outline(ask("ann", cancel(1))) == "canceled 1"
    expect outline(ask("ann", cancel(1))) == "refused 1 nothing_to_cancel"
  })
}

test "a release frees the id and the handles, and spares calls that have begun" with scenarios {
  with_server(() => {
    handle = start("ann", funnel(1, signup))
    expect outline(ask("ann", release(1))) == "refused 1 nothing_to_release, progress 1, done 1"
    expect outline(ask("ann", "{cancel(1)}\n{funnel(1, signup)}"))
      == "refused 1 nothing_to_cancel, refused 1 id_in_use"
    expect outline(ask("bob", release(1))) == "refused 1 nothing_to_release"

    _ = start("bob", funnel(1, signup + among(handle)))
    expect outline(send("ann", release(1))) == "released 1"
    expect_all_dropouts(receive("bob"))
    expect outline(ask("ann", funnel(1, signup + among(handle)))) == "refused 1 unknown_group"
  })
}

test "a finished listing keeps nothing, so its id is free" with scenarios {
  with_6000_visitors(() => {
    [:accepted(_), :members(listing)] =
      ask("ann", members(-7, finish_trial().dropped_out, `,"limit":3`)) else panic("wrong replies")
    expect listing.id == -7 and listing.visitors == [2, 3, 5]
    expect outline(ask("ann", release(-7))) == "refused -7 nothing_to_release"
    expect outline(ask("ann", cancel(-7))) == "refused -7 nothing_to_cancel"

    replies = ask("ann", funnel(-7, one_step("pay")))
    expect outline(replies[..1]) == "accepted -7" and counts_of(last_totals(replies)) == [927]
  })
}

test "a bad request is refused before an id in use, and that before an unknown group"
    with scenarios {
  with_6000_visitors(() => {
    _ = finish_trial()
    pay = one_step("pay")
    expect outline(ask("ann", funnel(1, pay + because("late")))) == "refused 1 bad_request"
    expect outline(ask("ann", funnel(1, pay + among("nonsense")))) == "refused 1 id_in_use"
    expect outline(ask("ann", funnel(2, pay + among("nonsense")))) == "refused 2 unknown_group"
  })
}

test "a connection has at most 64 calls" with scenarios {
  with_server(() => {
    replies = send("ann", List.filled_by(65, id => funnel(id, signup)).join("\n"))
    expect outline(replies[63..65]) == "accepted 63, refused 64 too_many_calls"
  })
}

test "waiting calls and finished funnels count toward the 64, and keep their ids" with scenarios {
  with_server(() => {
    _ = ask("bob", funnel(0, signup))
    handle = start("ann", funnel(1, signup))
    replies = send("bob", List.filled_by(64, at => members(at + 1, handle)).join("\n"))
    expect outline(replies[62..]) == "accepted 63, refused 64 too_many_calls"

    for id in [0, 1] {
      expect outline(send("bob", history(id, 0))) == "refused {id} id_in_use"
    }

    expect outline(send("bob", "{release(0)}\n{members(64, handle)}")) == "released 0, accepted 64"
  })
}
