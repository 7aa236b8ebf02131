// Listing a group's members.
import server/scenarios
import ../main { with_server }
import ./client { ask, listed, outline, receive, send, start }
import ./questions { signup, visitors_where }
import ./requests { cancel, funnel, members }

test "each handle lists exactly its visitors, even if it's asked early" with scenarios {
  with_server(() => {
    handle = start("ann", funnel(1, signup))
    expect listed("bob", members(1, handle)) == visitors_where(depth => depth is 1 | 2)
    for steps in 0..3 {
      expect listed("bob", members(1, "{handle}.{steps}"))
        == visitors_where(depth => depth == steps)
    }

    expect outline(ask("bob", members(1, "{handle}.3"))) == "refused 1 unknown_group"
  })
}

test "a listing stops at its limit" with scenarios {
  with_server(() => {
    handle = start("ann", funnel(1, signup))
    outsiders = visitors_where(depth => depth == 0)
    expect outsiders.size > 101
    for limit in [0, 1, 100, 101, 5000] {
      expect listed("bob", members(1, "{handle}.0", ",\"limit\":{limit}"))
        == outsiders.first_items(limit)
    }
  })
}

test "a listing fails if its group is canceled" with scenarios {
  with_server(() => {
    _ = send("bob", members(1, start("ann", funnel(1, signup))))
    _ = send("ann", cancel(1))
    expect outline(receive("bob")) == "failed 1 group_canceled"
  })
}
