// What a funnel counts.
import server/scenarios
import ../main { with_server }
import ../plain
import ./client { ask, counts_of, handles_in, last_totals, listed, outline, receive, send, start }
import ./questions {
  expect_answer, sample, signup, strict_trial, strict_trial_question, trial, visitors_where,
}
import ./requests { among, funnel, members }

test "a funnel streams its totals after each portion" with scenarios {
  with_server(() => {
    replies = ask("ann", funnel(1, signup))
    [:accepted(_), :progress(first), :progress(second), :done(last)] =
      replies else panic("wrong replies")
    expect (first.searched, second.searched, last.searched, last.total) == (100, 200, 300, 300)
    expect counts_of(last) == List.filled_by(3, step => visitors_where(depth => depth > step).size)
  })
}

test "time limits and disqualifying events shape the totals, and each handle's group"
    with scenarios {
  with_server(() => {
    everyone = plain.everyone(sample)
    replies = ask("ann", funnel(1, strict_trial))
    expect_answer(replies[1..], 1, strict_trial_question, everyone)

    handles = handles_in(replies)
    expect listed("bob", members(1, handles.dropped_out))
      == plain.dropouts(sample, strict_trial_question, everyone, none)
    expect handles.stopped_before.size == 4
    for depth, handle in handles.stopped_before {
      expect listed("bob", members(1, handle))
        == plain.dropouts(sample, strict_trial_question, everyone, depth)
    }
  })
}

test "a null time limit or limit counts as left out, but a null unless is refused" with scenarios {
  with_server(portion: "20000", visitors: 6000, () => {
    replies = ask("ann", funnel(1, trial.replace("604800", "null")))
    expect counts_of(last_totals(replies)) == [3598, 2396, 1394, 696]

    [:accepted(_), :members(listing)] = ask(
      "ann",
      members(2, handles_in(replies).dropped_out, `,"limit":null`),
    ) else panic("wrong replies")
    expect listing.total == 2902 and listing.visitors.size == 2902 and not listing.more
    expect outline(ask("ann", funnel(3, trial.replace(`["cancel_trial"]`, "null"))))
      == "refused 3 bad_request"
  })
}

test "a question about an empty group is answered at once" with scenarios {
  with_server(() => {
    dropouts = start("bob", funnel(1, signup + among(start("ann", funnel(1, signup)))))
    _ = receive("bob")
    [_, :done(totals)] =
      send("bob", funnel(2, signup + among("{dropouts}.0"))) else panic("wrong replies")
    expect totals.total == 0 and counts_of(totals) == [0, 0, 0]
  })
}
