// A slow, plain way to answer a funnel question, for tests to compare with. It shares only its
// types and the made-up histories with the server, so that one slip can't change both.
import ./dataset { Dataset }
import ./events { Event, Seconds }
import ./funnel { Attempt, Funnel }
import ./reasons { DropReason, Lost }
import ./search { StepTotal }

// Lists every valid attempt that begins with `taken`, and comes after any position `after`.
fn attempts_from(funnel: Funnel, events: [Event], after: Size?, taken: Attempt) -> List<Attempt> {
  var found: List<Attempt> = [taken]
  step = funnel.steps.get(taken.size) else return found
  for position, event in events {
    if event.kind != step.event { continue }
    if funnel.from is some(date) and event.at < date { continue }
    if after is some(dropped) and position <= dropped { continue }
    if taken.last() is some(last) {
      if position <= last { continue }
      if funnel.within_seconds is some(most) and event.at > events[taken[0]].at + most { continue }
      if step.within_seconds is some(most) and event.at > events[last].at + most { continue }
      barred = funnel.unless + step.unless
      if events[last + 1..position].any(between => barred.has(between.kind)) { continue }
    } else if funnel.from is some(date) {
      if step.within_seconds is some(most) and event.at - most > date { continue }
      since_drop = events[(after.map(dropped => dropped + 1) else 0)..position]
      if since_drop.any(between => between.at >= date and step.unless.has(between.kind)) {
        continue
      }
    } else if after is some(dropped) {
      if step.within_seconds is some(most) and event.at > events[dropped].at + most { continue }
      if events[dropped + 1..position].any(between => step.unless.has(between.kind)) { continue }
    }

    found.append(attempts_from(funnel, events, after, taken + [position]))
  }

  found
}

// The furthest attempt wins, then the first to arrive, and then the one whose steps are latest.
pub fn best_attempt(funnel: Funnel, events: [Event], after: Size? = none) -> Attempt {
  attempts_from(funnel, events, after, [])
      .max_by(attempt => (attempt.size, -(attempt.last() else 0), attempt.reversed()))
    else panic("the empty attempt is always valid")
}

// Finds the first event of each reason, and takes the earliest. A tie goes to the first listed.
pub fn reason_of(funnel: Funnel, events: [Event], attempt: Attempt) -> DropReason? {
  last = try attempt.last()
  next = try funnel.steps.get(attempt.size)
  var deadlines = List<Int>()
  if funnel.within_seconds is some(most) { deadlines.push(events[attempt[0]].at + most) }
  if next.within_seconds is some(most) { deadlines.push(events[last].at + most) }

  rest = events[last + 1..]
  barred = funnel.unless + next.unless
  beyond = funnel.steps[attempt.size + 1..].map(step => step.event)
  late = rest.find_where(event => event.kind == next.event)
  disqualified =
    rest.find_where(event => barred.has(event.kind) and deadlines.all(end => event.at <= end))
  skipped = rest.find_where(event => beyond.has(event.kind))

  earliest = [late, disqualified, skipped].filter_map(found => found).min() else return :stalled
  if late == earliest { :late } else if disqualified == earliest { :disqualified } else { :skipped }
}

// For a question with `after_drop`, the position of each visitor's last step in the earlier funnel.
pub type LastSteps = Map<Size, Size>

data Outcome { since: Seconds?, times: List<Seconds>, last_step: Size?, reason: DropReason? }

fn outcome_of(source: Dataset, funnel: Funnel, visitor: Size, after: LastSteps?) -> Outcome {
  events = source.history(visitor).events
  dropped: Size? = after.map(positions => positions.get(visitor) else panic("they took no step"))
  attempt = best_attempt(funnel, events, dropped)
  Outcome {
    since: funnel.from else dropped.map(position => events[position].at),
    last_step: attempt.last(),
    times: attempt.map(position => events[position].at),
    reason: reason_of(funnel, events, attempt),
  }
}

fn count_reasons(outcomes: [Outcome]) -> Lost {
  Lost {
    late: outcomes.count(outcome => outcome.reason == :late),
    disqualified: outcomes.count(outcome => outcome.reason == :disqualified),
    skipped: outcomes.count(outcome => outcome.reason == :skipped),
    stalled: outcomes.count(outcome => outcome.reason == :stalled),
  }
}

// Returns the middle delay, or the shorter of two, with all but its first three digits zeroed.
fn median(delays: [Int]) -> Seconds? {
  if delays.is_empty() { return none }
  middle = "{delays.sorted()[(delays.size - 1) / 2]}"
  Seconds.of(try middle.first_bytes(3).pad_end(middle.size, '0').to_int())
}

pub fn everyone(source: Dataset) -> List<Size> {
  List.filled_by(source.visitors, visitor => Size(visitor))
}

pub fn totals(
  source: Dataset,
  funnel: Funnel,
  visitors: [Size],
  after: LastSteps? = none,
) -> List<StepTotal> {
  outcomes = visitors.map(visitor => outcome_of(source, funnel, visitor, after))
  List.filled_by(funnel.steps.size, step => {
    reached = outcomes.map(outcome => outcome.times).filter(times => times.size > step)
    stopped = outcomes.filter(outcome => outcome.times.size == step)
    StepTotal {
      event: funnel.steps[step].event,
      visitors: reached.size,
      median_delay_seconds: if step > 0 {
        median(reached.map(times => times[step] - times[step - 1]))
      } else {
        median(outcomes.filter_map(outcome => (try outcome.times.first()) - (try outcome.since)))
      },
      lost: if step > 0 { count_reasons(stopped) } else { none },
    }
  })
}

// Returns those who took exactly `depth` steps, or with no depth, the first step but not the last.
// With a reason, it's only those who have it.
pub fn dropouts(
  source: Dataset,
  funnel: Funnel,
  visitors: [Size],
  depth: Size?,
  reason: DropReason? = none,
  after: LastSteps? = none,
) -> List<Size> {
  visitors.filter(visitor => {
    outcome = outcome_of(source, funnel, visitor, after)
    if reason is not none and outcome.reason != reason { return false }
    taken = outcome.times.size
    if depth is some(wanted) { taken == wanted } else { 0 < taken < funnel.steps.size }
  })
}

pub fn last_steps(
  source: Dataset,
  funnel: Funnel,
  visitors: [Size],
  after: LastSteps? = none,
) -> LastSteps {
  Map.of_pairs(
    visitors.filter_map(
      visitor => (visitor, try outcome_of(source, funnel, visitor, after).last_step)
    )
  )
}
