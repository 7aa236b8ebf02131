// Calls that wait for an unfinished group, and what happens to them if it's canceled.
import tasks
import server/scenarios { wait }
import ../main { with_server }
import ../plain
import ./client { ask, outline, receive, send, start }
import ./questions {
  expect_all_dropouts, expect_answer, sample, signup, signup_question, strict_trial,
  strict_trial_question, visitors_where,
}
import ./requests { among, cancel, funnel }

test "a call on an unfinished group waits for its full membership" with scenarios {
  with_server(() => {
    handle = start("ann", funnel(1, signup))
    expect outline(send("bob", funnel(1, signup + among(handle)))) == "accepted 1"
    expect_all_dropouts(receive("bob"))

    // Now that it's finished, there's no wait.
    replies = send("cy", funnel(1, signup + among(handle)))
    expect replies.size == 2
    expect_all_dropouts(replies + receive("cy"))
  })
}

test "a call can wait for a group on its own connection" with scenarios {
  with_server(() => {
    handle = start("ann", funnel(1, signup))
    expect outline(ask("ann", funnel(2, signup + among("{handle}.1"))))
      == "accepted 2, progress 1, done 1, done 2"
  })
}

test "a question keeps its conditions while it waits for its group" with scenarios {
  with_server(() => {
    handle = start("ann", funnel(1, signup))
    expect outline(send("bob", funnel(2, strict_trial + among(handle)))) == "accepted 2"
    expect_answer(receive("bob"), 2, strict_trial_question, visitors_where(depth => depth is 1 | 2))
  })
}

test "calls that wait for different groups each get their own" with scenarios {
  with_server(pause: "5s", () => {
    first = start("ann", funnel(1, signup))
    wait(2s)
    second = start("cy", funnel(1, strict_trial))
    _ = send("bob", "{funnel(1, signup + among(first))}\n{funnel(2, signup + among(second))}")

    replies = receive("bob") + receive("bob")
    everyone = plain.everyone(sample)
    for (id, source) in [(1, signup_question), (2, strict_trial_question)] {
      own = replies.filter(reply => reply is :progress(totals) | :done(totals) and totals.id == id)
      expect_answer(own, id, signup_question, plain.dropouts(sample, source, everyone, none))
    }
  })
}

test "canceling a group fails the whole chain of calls that wait for it" with scenarios {
  with_server(() => {
    first = start("ann", funnel(1, signup))
    second = start("bob", funnel(2, signup + among(first)))
    third = start("bob", funnel(3, signup + among("{second}.0")))
    _ = start("cy", funnel(4, signup + among(third)))

    expect outline(ask("ann", cancel(1))) == "canceled 1"
    expect outline(receive("bob")) == "failed 2 group_canceled, failed 3 group_canceled"
    expect outline(receive("cy")) == "failed 4 group_canceled"
    for handle in [first, second, third] {
      expect outline(send("cy", funnel(4, signup + among(handle)))) == "refused 4 unknown_group"
    }
  })
}

test "a cancel fails only the calls that wait for that group" with scenarios {
  with_server(() => {
    kept = start("ann", funnel(1, signup))
    canceled = start("cy", funnel(1, strict_trial))
    _ = send("bob", "{funnel(1, signup + among(kept))}\n{funnel(2, signup + among(canceled))}")
    _ = send("cy", cancel(1))

    replies = receive("bob")
    expect outline(replies[..1]) == "failed 2 group_canceled"
    expect_answer(replies[1..], 1, signup_question, visitors_where(depth => depth is 1 | 2))
  })
}

test "canceling a waiting call leaves its source alone" with scenarios {
  with_server(() => {
    first = start("ann", funnel(1, signup))
    second = start("bob", funnel(2, signup + among(first)))
    _ = start("cy", funnel(3, signup + among(second)))

    expect outline(ask("bob", cancel(2))) == "canceled 2"
    expect outline(receive("cy")) == "failed 3 group_canceled"
    expect outline(receive("ann")) == "progress 1, done 1"
  })
}

test "canceling one of two calls that wait for a funnel leaves the other waiting" with scenarios {
  with_server(() => {
    handle = start("ann", funnel(1, signup))
    _ = send(
      "bob",
      "{funnel(1, signup + among("{handle}.0"))}\n{funnel(2, signup + among(handle))}",
    )
    expect outline(send("bob", cancel(1))) == "canceled 1"
    expect_all_dropouts(receive("bob"))
  })
}

test "when a cancel races with a group's users and its finish, all get the same outcome"
    with scenarios {
  with_server(() => {
    handle = start("client-0", funnel(1, signup))
    wait(each(800ms, 1800ms, 1900ms, 2s))
    heard = simulate(only: [], () => tasks.map_index(3, client => {
      request = if client == 0 { cancel(1) } else { funnel(1, signup + among(handle)) }
      ask("client-{client}", request)
    }))

    was_canceled = heard[0].any(reply => reply is :canceled(_))
    expect was_canceled != heard[0].any(reply => reply is :done(_))
    for replies in heard[1..] {
      if was_canceled {
        expect outline(replies) is "accepted 1, failed 1 group_canceled" | "refused 1 unknown_group"
      } else {
        expect_all_dropouts(replies)
      }
    }
  })
}
