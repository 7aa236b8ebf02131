// Scenes run the real main on a simulated network and clock. This file starts the server for them,
// and checks its options. The other scenes are in scenes/, a file for each subject.
import server/scenarios
import ./plain
import ./protocol { HistoryReply, Problem, Reply }
import ./scenes/client {
  ask, counts_of, handles_in, last_totals, losses_of, medians_of, outline, send,
}
import ./scenes/questions { sample, signup, signup_question, trial }
import ./scenes/requests { funnel, history, members }

// By default, a search of everyone takes three portions, a second apart.
pub fn with_server(
  portion: Str = "100",
  pause: Str = "1s",
  seed: Int = 1,
  visitors: Int = 300,
  scenario: fn(),
) {
  scenarios.run(
    main,
    settings: [
      "--listen",
      "127.0.0.1:8090",
      "--visitors",
      "{visitors}",
      "--portion",
      portion,
      "--pause",
      pause,
      "--seed",
      "{seed}",
    ],
    scenario,
  )
}

// For the scenes that expect exact figures. A search of everyone takes three portions here too.
pub fn with_6000_visitors(scenario: fn()) { with_server(portion: "2000", visitors: 6000, scenario) }

test "a visitor's history can be read" with scenarios {
  with_server(() => {
    expected = Reply.history(HistoryReply { id: 1, events: sample.history(299).events })
    expect send("ann", history(1, 299)) == [expected]
    expect send("ann", history(2, 300)) is [:refused(Problem { code: :unknown_visitor, .. })]
  })
}

test "the seed decides the histories that are read and searched" with scenarios {
  source = Dataset { seed: each(0, 2, 77, Int.max_value()), visitors: 300 }
  with_server(seed: source.seed, () => {
    [:history(read)] = send("ann", history(1, 7)) else panic("wrong replies")
    expect read.events == source.history(7).events and read.events != sample.history(7).events

    replies = ask("ann", funnel(1, signup))
    expect last_totals(replies).steps
      == plain.totals(source, signup_question, plain.everyone(source))
  })
}

test "with no visitors, a funnel is done at once, and its groups are empty" with scenarios {
  with_server(visitors: 0, () => {
    replies = ask("ann", funnel(1, trial))
    [:accepted(_), :done(totals)] = replies else panic("wrong replies")
    expect totals.searched == 0 and totals.total == 0 and counts_of(totals) == [0, 0, 0, 0]
    expect medians_of(totals) == [none, none, none, none]
    expect losses_of(totals) == "- 0/0/0/0 0/0/0/0 0/0/0/0"

    [:accepted(_), :members(listing)] =
      ask("ann", members(2, handles_in(replies).dropped_out)) else panic("wrong replies")
    expect listing.total == 0 and listing.visitors.is_empty() and not listing.more
    expect outline(ask("ann", history(3, 0))) == "refused 3 unknown_visitor"
  })
}
