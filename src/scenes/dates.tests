// Funnels that begin at a date, which is their `from`.
import server/scenarios
import ../main { with_6000_visitors }
import ./client {
  ask, count_one_step, counts_of, first_five, handles_in, last_totals, losses_of, medians_of,
  outline, send, start,
}
import ./questions { finish_trial, trial }
import ./requests { after_drop, among, because, from_second, funnel, members, one_step }

// `trial`, for those who start a trial in the week that begins at its `from`.
const trial_in_a_week = `"within_seconds":604800,"unless":["cancel_trial"],"steps":[`
  + `{"event":"start_trial","within_seconds":604799},`
  + `{"event":"create_project"},{"event":"invite_teammate"},{"event":"pay"}]`

// That funnel, for the week that begins on day 28.
fn fifth_week_funnel() -> Text { funnel(1, trial_in_a_week + from_second(2_419_200)) }

test "a funnel from a date counts only what happened since" with scenarios {
  with_6000_visitors(() => {
    [_, :progress(first), _, :done(last)] =
      ask("ann", funnel(1, trial + from_second(3_888_000))) else panic("wrong replies")
    expect counts_of(first) == [643, 405, 211, 90]
    expect last.total == 6000 and counts_of(last) == [1960, 1212, 618, 242]
    expect medians_of(last) == [2_110_000, 2010, 30_600, 181_000]
    expect losses_of(last) == "- 99/128/20/501 72/75/59/388 79/25/0/272"
  })
}

test "a date may be 0 or far in the future, and null counts as left out" with scenarios {
  with_6000_visitors(() => {
    undated = ask("ann", funnel(1, trial))
    expect ask("bob", funnel(1, trial + `,"from":null`))[1..] == undated[1..]

    var expected = last_totals(undated)
    expected.steps[0].median_delay_seconds = 4_210_000
    expect last_totals(ask("cy", funnel(1, trial + from_second(0)))) == expected

    for id, date in [1_000_000_000_000, Int.max_value()] {
      future = last_totals(ask("di", funnel(id, trial + from_second(date))))
      expect future.total == 6000 and counts_of(future) == [0, 0, 0, 0]
      expect medians_of(future) == [none, none, none, none]
    }
  })
}

test "a date and a limit on the first step pick one week's entrants" with scenarios {
  with_6000_visitors(() => {
    replies = ask("ann", fifth_week_funnel())
    expect counts_of(last_totals(replies)) == [306, 181, 90, 28]
    expect medians_of(last_totals(replies)) == [305_000, 1870, 31_000, 166_000]

    handles = handles_in(replies)
    expect first_five(handles.stopped_before[0], "").0 == 5694
    expect first_five(handles.dropped_out, "") == (278, [3, 19, 25, 37, 82])
    expect first_five(handles.dropped_out, because("late")) == (50, [37, 115, 399, 469, 638])
  })
}

test "a date includes its own second, and a limit since then includes its last" with scenarios {
  with_6000_visitors(() => {
    at_once = one_step("start_trial", `,"within_seconds":0`)
    expect count_one_step(at_once + from_second(2_643_754)) == (6000, 1, 0)
    expect count_one_step(at_once + from_second(2_643_755)) == (6000, 0, none)
    expect count_one_step(at_once + from_second(2_643_753)) == (6000, 0, none)

    in_a_second = one_step("start_trial", `,"within_seconds":1`)
    expect count_one_step(in_a_second + from_second(2_643_753)) == (6000, 1, 1)
  })
}

test "a group can be asked what it did in the week after a date" with scenarios {
  with_6000_visitors(() => {
    campaign = among(finish_trial().dropped_out) + from_second(3_888_000)
    week = `,"within_seconds":604800`
    expect count_one_step(one_step("pay", week) + campaign) == (3174, 32, 294_000)
    expect count_one_step(one_step("pay", week + `,"unless":["visit_site"]`) + campaign)
      == (3174, 20, 253_000)
  })
}

test "a question about a funnel's group doesn't inherit its date" with scenarios {
  with_6000_visitors(() => {
    visit = one_step("visit_site") + among(handles_in(ask("ann", fifth_week_funnel())).dropped_out)
    expect count_one_step(visit) == (278, 278, none)
    expect count_one_step(visit + after_drop) == (278, 125, 160_000)
  })
}

test "a date works with a reason and after_drop, even if it's asked early" with scenarios {
  with_6000_visitors(() => {
    pay = one_step("pay") + among(start("ann", fifth_week_funnel())) + because("late") + after_drop
    expect count_one_step(pay + from_second(3_888_000)) == (50, 13, 262_000)
    expect count_one_step(pay) == (50, 33, 930_000)
  })
}

test "an earlier date doesn't bring back what after_drop hides" with scenarios {
  with_6000_visitors(() => {
    trial_again = one_step("start_trial") + among(finish_trial().stopped_before[1]) + from_second(0)
    expect count_one_step(trial_again).1 == 1384
    expect count_one_step(trial_again + after_drop).1 == 94
  })
}

test "with after_drop too, a first step's limit counts from the date" with scenarios {
  with_6000_visitors(() => {
    visit = one_step("visit_site", `,"within_seconds":604800`) + among(finish_trial().dropped_out)
    expect count_one_step(visit + after_drop).1 == 1198
    expect count_one_step(visit + after_drop + from_second(0)).1 == 36
  })
}

test "a date that's malformed, missing or on a listing is refused" with scenarios {
  with_6000_visitors(() => {
    handles = finish_trial()
    requests: List<Text> = [
      funnel(2, trial + from_second(-1)),
      funnel(2, trial + `,"from":1.5`),
      funnel(2, trial + `,"from":"monday"`),
      funnel(2, trial_in_a_week + `,"from":null`),
      members(2, handles.dropped_out, from_second(0)),
      members(2, handles.dropped_out, `,"after_drop":false`),
    ]
    for request in requests {
      expect outline(send("bob", request)) == "refused 2 bad_request"
    }
  })
}

test "a date in quotes is accepted only from 2^53 up" with scenarios {
  with_6000_visitors(() => {
    expect outline(ask("ann", funnel(1, one_step("pay") + `,"from":"9007199254740991"`)))
      == "refused 1 bad_request"
    expect count_one_step(one_step("pay") + `,"from":"9007199254740992"`) == (6000, 0, none)
  })
}
