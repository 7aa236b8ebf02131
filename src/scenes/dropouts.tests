// Why visitors dropped out, and what they did next: `lost`, `reason` and `after_drop`.
import server/scenarios { write_bytes_until }
import ../main { with_6000_visitors, with_server }
import ../plain
import ../reasons { DropReason }
import ./client {
  ask, count_one_step, counts_of, first_five, handles_in, last_totals, losses_of, outline, receive,
  send, start,
}
import ./questions {
  expect_answer, finish_trial, sample, signup, signup_question, strict_trial, strict_trial_question,
  trial,
}
import ./requests { after_drop, among, because, cancel, funnel, members, one_step, release }

// Who hit an error, and then contacted support within the hour?
const support = `"steps":[{"event":"hit_error"},{"event":"contact_support","within_seconds":3600}]`

test "partial and final totals say why each step lost its visitors" with scenarios {
  with_6000_visitors(() => {
    [_, :progress(first), _, :done(last)] = ask("ann", funnel(1, trial)) else panic("wrong replies")
    expect counts_of(first) == [1191, 744, 382, 148]
    expect losses_of(first) == "- 44/75/15/313 49/46/28/239 49/13/0/172"
    expect counts_of(last) == [3598, 2214, 1112, 424]
    expect losses_of(last) == "- 164/231/36/953 131/144/96/731 150/53/0/485"
  })
}

test "a reason narrows a listing to those who were counted under it" with scenarios {
  with_6000_visitors(() => {
    handles = finish_trial()
    expect first_five(handles.dropped_out, because("late")) == (445, [5, 8, 15, 23, 27])
    expect first_five(handles.dropped_out, because("disqualified")) == (428, [40, 55, 87, 124, 126])
    expect first_five(handles.dropped_out, because("skipped")) == (132, [19, 28, 38, 58, 145])
    expect first_five(handles.dropped_out, because("stalled")) == (2169, [2, 3, 6, 9, 10])
    expect first_five(handles.stopped_before[2], because("late")) == (131, [35, 37, 44, 111, 196])
    expect first_five(handles.stopped_before[3], because("skipped")) == (0, [])

    // This visitor canceled only after the week was over.
    expect ask("bob", members(1, handles.dropped_out, because("stalled")))
      .any(reply => reply is :members(listing) and listing.visitors.has(339))
  })
}

test "a reason narrows a funnel's group, even if it's asked early" with scenarios {
  with_server(() => {
    reason = each(DropReason.all)
    handle = start("ann", funnel(1, strict_trial))
    expect outline(send("bob", funnel(2, signup + among(handle) + because(reason.name))))
      == "accepted 2"
    narrowed = plain.dropouts(sample, strict_trial_question, plain.everyone(sample), none, reason)
    expect not narrowed.is_empty()
    expect_answer(receive("bob"), 2, signup_question, narrowed)
  })
}

test "after_drop leaves out what came before the last step" with scenarios {
  with_6000_visitors(() => {
    about_dropouts = support + among(finish_trial().dropped_out)
    whole = last_totals(ask("bob", funnel(2, about_dropouts)))
    expect whole.total == 3174 and counts_of(whole) == [814, 28]

    replies = ask("bob", funnel(3, about_dropouts + after_drop))
    next = last_totals(replies)
    expect next.total == 3174 and counts_of(next) == [626, 20]
    expect next.steps.filter_map(step => step.median_delay_seconds) == [144_000, 1370]
    expect losses_of(next) == "- 104/0/0/502"
    expect first_five(handles_in(replies).stopped_before[0], "").1.has(3)
  })
}

test "after_drop doesn't see the last step's own event, but sees the rest of its second"
    with scenarios {
  with_6000_visitors(() => {
    handles = finish_trial()
    trial_again = one_step("start_trial") + among(handles.stopped_before[1])
    expect count_one_step(trial_again) == (1384, 1384, none)
    expect count_one_step(trial_again + after_drop) == (1384, 94, 324_000)

    at_once = `{"event":"hit_error","within_seconds":0}`
    next = among(handles.dropped_out) + after_drop
    expect count_one_step("\"steps\":[{at_once}]{next}") == (3174, 2, 0)

    // With a step that they don't take, they become a group that can be listed.
    replies = ask("bob", funnel(2, "\"steps\":[{at_once},{at_once}]{next}"))
    expect first_five(handles_in(replies).dropped_out, "") == (2, [5808, 5851])
  })
}

test "a first step's conditions apply since the last step, and the funnel's don't" with scenarios {
  with_6000_visitors(() => {
    late = among(finish_trial().dropped_out) + because("late") + after_drop
    no_visit = `,"unless":["visit_site"]`
    expect count_one_step(one_step("pay") + late) == (445, 279, 1_080_000)
    expect count_one_step(one_step("pay", no_visit) + late) == (445, 81, 968_000)
    expect count_one_step(one_step("pay") + late + no_visit + `,"within_seconds":0`)
      == (445, 279, 1_080_000)
  })
}

test "a follow-up's own groups can be followed up, after the first funnel is released"
    with scenarios {
  with_6000_visitors(() => {
    handles =
      handles_in(ask("bob", funnel(2, support + among(finish_trial().dropped_out) + after_drop)))
    expect outline(send("ann", release(1))) == "released 1"

    error = one_step("hit_error") + among(handles.dropped_out)
    expect count_one_step(error + after_drop) == (606, 163, 260_000)
    expect count_one_step(error) == (606, 606, none)
  })
}

test "a question with a reason and after_drop waits or fails as any other does" with scenarios {
  with_6000_visitors(() => {
    late = among(start("ann", funnel(1, trial))) + because("late") + after_drop
    expect outline(send("bob", funnel(2, one_step("pay") + late))) == "accepted 2"

    // The last portion comes after two seconds.
    expect write_bytes_until("bob", "", 1500ms, _ => false).bytes().is_empty()
    if each(true, false) {
      totals = last_totals(receive("bob"))
      expect totals.total == 445 and counts_of(totals) == [279]
    } else {
      _ = send("ann", cancel(1))
      expect outline(receive("bob")) == "failed 2 group_canceled"
    }
  })
}

test "a misplaced reason or after_drop is refused without waiting for the group" with scenarios {
  with_6000_visitors(() => {
    handles = handles_in(send("ann", funnel(1, trial)))
    outsiders = among(handles.stopped_before[0])
    requests: List<Text> = [
      funnel(2, signup + among(handles.dropped_out) + because("bored")),
      funnel(2, signup + because("late")),
      funnel(2, signup + after_drop),
      funnel(2, signup + outsiders + because("late")),
      funnel(2, signup + outsiders + after_drop),
      members(2, handles.stopped_before[0], because("late")),
      members(2, handles.dropped_out, after_drop),
      funnel(2, one_step("pay", `,"within_seconds":1`) + among(handles.dropped_out)),
    ]
    for request in requests {
      expect outline(send("bob", request)) == "refused 2 bad_request"
    }

    // It was still unfinished.
    expect ask("ann", cancel(1)) is [.., :canceled(_)]
  })
}
