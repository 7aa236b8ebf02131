// The funnels that many scenes ask, and their right answers.
import ../dataset { Dataset }
import ../funnel as funnels { Funnel, Step }
import ../plain
import ../protocol { Reply, Totals }
import ./client { Handles, ask, counts_of, handles_in, last_totals }
import ./requests { funnel }

pub const sample = Dataset { seed: 1, visitors: 300 }

pub const signup = `"steps":[{"event":"start_trial"},{"event":"create_project"},{"event":"pay"}]`

// The same, for the plain model.
pub const signup_question = Funnel {
  steps: [Step { event: :start_trial }, Step { event: :create_project }, Step { event: :pay }],
}

// How many of `signup`'s steps someone took, worked out without the server's search.
fn signup_depth(visitor: Size) -> Int {
  var depth = 0
  for event in sample.history(visitor).events {
    if (depth, event.kind) is (0, :start_trial) | (1, :create_project) | (2, :pay) { depth += 1 }
  }

  depth
}

pub fn visitors_where(has_depth: fn(Int) -> Bool) -> List<Size> {
  List.filled_by(300, visitor => Size(visitor)).filter(visitor => has_depth(signup_depth(visitor)))
}

// Asking `signup` again of its own dropouts finds all of them, and none who paid.
pub fn expect_all_dropouts(replies: [Reply]) {
  totals = last_totals(replies)
  dropouts = visitors_where(depth => depth is 1 | 2).size
  expect totals.total == dropouts
  expect counts_of(totals) == [dropouts, visitors_where(depth => depth == 2).size, 0]
}

// README.md's first funnel.
pub const trial =
  `"within_seconds":604800,"unless":["cancel_trial"],"steps":[{"event":"start_trial"},`
    + `{"event":"create_project"},{"event":"invite_teammate"},{"event":"pay"}]`

// Runs `trial` to its end, on Ann's connection.
pub fn finish_trial() -> Handles { handles_in(ask("ann", funnel(1, trial))) }

// `trial`, with one more disqualifying event, and limits on one step as well.
pub const strict_trial =
  `"within_seconds":604800,"unless":["cancel_trial","contact_support"],"steps":[`
    + `{"event":"start_trial"},{"event":"create_project"},`
    + `{"event":"invite_teammate","within_seconds":36000,"unless":["hit_error"]},{"event":"pay"}]`

const strict_invite = Step { event: :invite_teammate, within_seconds: 36_000, unless: [:hit_error] }

// The same, for the plain model.
pub const strict_trial_question = Funnel {
  steps: [
    Step { event: :start_trial },
    Step { event: :create_project },
    strict_invite,
    Step { event: :pay },
  ],
  within_seconds: 604_800,
  unless: [:cancel_trial, :contact_support],
}

// Checks all that follows a funnel's `accepted`, with portions of 100.
pub fn expect_answer(replies: [Reply], id: Int, question: Funnel, visitors: [Size]) {
  expect replies == List.filled_by(max(visitors.size.ceil_div(100), 1), portion => {
    searched = visitors.first_items(100 * (portion + 1))
    steps = plain.totals(sample, question, searched)
    totals = Totals { id, searched: searched.size, total: visitors.size, steps }
    if searched.size < visitors.size { Reply.progress(totals) } else { Reply.done(totals) }
  })
}

// Otherwise the scenes would pass with a server that ignored one of them.
test "each of the strict trial question's conditions changes its answer" {
  steps = strict_trial_question.steps
  looser = each(
    Funnel { ..strict_trial_question, within_seconds: none },
    Funnel { ..strict_trial_question, unless: [] },
    Funnel {
      ..strict_trial_question,
      steps: steps[..2] + [Step { ..strict_invite, within_seconds: none }, steps[3]],
    },
    Funnel {
      ..strict_trial_question,
      steps: steps[..2] + [Step { ..strict_invite, unless: [] }, steps[3]],
    },
  )

  for visitors in [plain.everyone(sample), visitors_where(depth => depth is 1 | 2)] {
    expect plain.totals(sample, looser, visitors)
      != plain.totals(sample, strict_trial_question, visitors)
  }
}
