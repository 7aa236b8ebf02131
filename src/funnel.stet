// What a funnel is, and how far one visitor gets through it.
import json { Json }
import ./events { Event, EventKind, History, Seconds }

// The time limit and the disqualifying events apply between the previous step and this one. For a
// first step, that's the funnel's `from`, or else the earlier funnel's step that it begins after.
pub data Step { event: EventKind, within_seconds: Seconds? = none, unless: List<EventKind> = [] }
pub Step is Json

// The time limit and the disqualifying events apply from an attempt's first step to its last.
pub data Funnel {
  steps: List<Step>,
  within_seconds: Seconds? = none,
  unless: List<EventKind> = [],
  from: Seconds? = none,  // The funnel sees no event before this second.
}

// The positions in a history of the events that satisfy a funnel's first few steps.
pub type Attempt = List<Size>

// Defines a valid attempt. Its positions only rise, so one event never satisfies two steps. With
// `after`, it has to begin after the event at that position, whatever the funnel's `from` is.
pub spec fn Funnel.is_valid(self, events: [Event], after: Size?, attempt: [Size]) -> Bool {
  attempt.size <= @steps.size
    and (attempt.is_empty() or @may_begin(events, after, attempt[0]))
    and every step in 0..attempt.size {
      attempt[0] <= attempt[step] < events.size
        and events[attempt[step]].kind == @steps[step].event
        and not exceeds(events[attempt[step]].at - events[attempt[0]].at, @within_seconds)
    }
    and every step in 1..attempt.size {
      @may_follow(events, step, attempt[step - 1], attempt[step])
    }
}

// The funnel's own time limit and disqualifying events don't apply yet.
spec fn Funnel.may_begin(self, events: [Event], after: Size?, position: Int) -> Bool {
  if @from is none and after is none { return true }
  @steps.size > 0
    and @sees(events, after, position)
    and not exceeds(events[position].at - @origin(events, after), @steps[0].within_seconds)
    and every earlier in 0..position {
      not (@sees(events, after, earlier) and @steps[0].unless.has(events[earlier].kind))
    }
}

spec fn Funnel.sees(self, events: [Event], after: Size?, position: Int) -> Bool {
  0 <= position < events.size
    and not (after is some(last_step) and position <= last_step)
    and not (@from is some(date) and events[position].at < date)
}

// The second that a first step's delay and time limit count from. This specifies `start_time`, and
// is kept apart from it, so that one slip can't change both.
pub spec fn Funnel.origin(self, events: [Event], after: Size?) -> Int {
  if @from is some(date) { return date }
  last_step = after else return 0
  events.get(last_step)?.at else 0
}

// Says that the event at `position` may be this step, if the one at `previous` was the step before.
spec fn Funnel.may_follow(self, events: [Event], step: Int, previous: Int, position: Int) -> Bool {
  0 <= step < @steps.size
    and 0 <= previous < position < events.size
    and not exceeds(events[position].at - events[previous].at, @steps[step].within_seconds)
    and every between in previous + 1..position {
      not @unless.has(events[between].kind) and not @steps[step].unless.has(events[between].kind)
    }
}

// Says that by the event at `position`, time has run out for the attempt's next step.
pub spec fn Funnel.is_overdue(self, events: [Event], attempt: [Size], position: Int) -> Bool {
  0 < attempt.size < @steps.size
    and events.get(attempt[0]) is some(first)
    and events.get(attempt[attempt.size - 1]) is some(last)
    and events.get(position) is some(now)
    and (exceeds(now.at - first.at, @within_seconds)
      or exceeds(now.at - last.at, @steps[attempt.size].within_seconds))
}

spec fn exceeds(elapsed: Int, limit: Seconds?) -> Bool { limit is some(most) and elapsed > most }

// Nothing that happened up to a member's last step satisfies a step, or disqualifies an attempt.
pub proof fn earlier_events_never_matter(
  funnel: Funnel,
  events: [Event],
  others: [Event],
  last_step: Size,
  attempt: [Size],
) {
  require last_step < events.size and others.size == events.size
  require others[last_step].at == events[last_step].at
  require every later in last_step + 1..events.size { others[later] == events[later] }
  claim if funnel.is_valid(events, last_step, attempt) {
    funnel.is_valid(others, last_step, attempt)
      and every position in attempt { position > last_step }
  }
}

// Nothing that happened before a funnel's date satisfies a step, or disqualifies an attempt.
pub proof fn events_before_the_date_never_matter(
  funnel: Funnel,
  date: Seconds,
  history: History,
  other: History,
  after: Size?,
  attempt: [Size],
) {
  require funnel.from == date and other.events.size == history.events.size
  require every position, event in history.events {
    if event.at < date { other.events[position].at < date } else { other.events[position] == event }
  }

  claim if funnel.is_valid(history.events, after, attempt) {
    funnel.is_valid(other.events, after, attempt)
      and every position in attempt { history.events[position].at >= date }
  }
}

// Returns a valid attempt that no other goes further than, which is empty if the visitor never
// entered the funnel. Of several, it's the one that gets there first.
//
// One pass is enough, because of the attempts that have reached a step, the most recent one also
// started last. So it has the most time left and the fewest events against it.
pub fn Funnel.furthest_attempt(self, history: History, after: Size? = none) -> Attempt {
  claim @is_valid(history.events, after, result)
  claim every other: Attempt {
    if @is_valid(history.events, after, other) { other.size <= result.size }
  }

  // The tie-break settles the first step and the last, which are all that a reason depends on.
  claim @wins_ties(history.events, after, result)

  // For each step that's been reached so far, this has the most recent attempt to reach it.
  var latest = List<Attempt>()
  var furthest: Attempt = []
  for position in 0..history.events.size {
    invariant @is_valid(history.events, after, furthest) and furthest.size == latest.size

    // This is why one attempt for each step is enough.
    invariant every step in 0..@steps.size {
      @is_latest(history.events, after, latest, step, position)
    }

    // Later steps go first, so that each builds on an attempt from before this event.
    for step in reverse 0..@steps.size {
      invariant every left in 0..step { @is_latest(history.events, after, latest, left, position) }
      invariant every done in step..@steps.size {
        @is_latest(history.events, after, latest, done, position + 1)
      }

      attempt = @attempt_ending_at(history, after, latest, step, position) else continue
      if step == latest.size {
        furthest = attempt
        latest.push(attempt)
      } else {
        latest[step] = attempt
      }
    }
  }

  furthest
}

// Says that no valid attempt reaches this one's last step sooner, or with it after a later start.
spec fn Funnel.wins_ties(self, events: [Event], after: Size?, attempt: [Size]) -> Bool {
  last = attempt.size - 1
  every other: Attempt {
    if @is_valid(events, after, other) and 0 <= last < other.size {
      other[last] > attempt[last] or (other[last] == attempt[last] and other[0] <= attempt[0])
    }
  }
}

// Says that `latest[step]` is a valid attempt that reaches `step` before position `end`, and that
// no other such attempt starts later or reaches the step later. It's missing only if there's none.
spec fn Funnel.is_latest(
  self,
  events: [Event],
  after: Size?,
  latest: [Attempt],
  step: Int,
  end: Int,
) -> Bool {
  step >= 0
    and (step >= latest.size
      or (latest[step].size == step + 1
        and latest[step][step] < end
        and @is_valid(events, after, latest[step])))
    and every other: Attempt {
      if @is_valid(events, after, other) and step < other.size and other[step] < end {
        step < latest.size and other[0] <= latest[step][0] and other[step] <= latest[step][step]
      }
    }
}

// Returns the attempt that starts last, of those that reach `step` by the event at `position`.
fn Funnel.attempt_ending_at(
  self,
  history: History,
  after: Size?,
  latest: [Attempt],
  step: Size,
  position: Size,
) -> Attempt? {
  proved require step < @steps.size and position < history.events.size
  proved require step == 0 or @is_latest(history.events, after, latest, step - 1, position)
  claim if result is some(attempt) {
    step <= latest.size
      and attempt.size == step + 1
      and attempt[step] == position
      and @is_valid(history.events, after, attempt)
  }

  claim every other: Attempt {
    if @is_valid(history.events, after, other) and step < other.size and other[step] == position {
      result is some(attempt) and other[0] <= attempt[0]
    }
  }

  if step > latest.size or history.events[position].kind != @steps[step].event { return none }
  if step == 0 {
    return if @can_begin(history.events, after, position) { [position] } else { none }
  }

  previous = latest[step - 1]
  if @can_extend(history.events, previous, position) { previous + [position] } else { none }
}

// Returns whether the event at `position` comes late enough and soon enough to be the first step,
// with nothing before it that the step rules out.
fn Funnel.can_begin(self, events: [Event], after: Size?, position: Size) -> Bool {
  first = if after is some(previous) { previous + 1 } else { 0 }
  if position < first { return false }
  start = @start_time(events, after) else return true
  step = @steps[0]
  start <= events[position].at
    and is_within(step.within_seconds, start, events[position])
    and not events[first..position].any(event => start <= event.at and step.unless.has(event.kind))
}

// Returns the second that the first step counts from, or none in a search of a whole history. The
// claims check it against `origin`, which is 0 in that case.
pub fn Funnel.start_time(self, events: [Event], after: Size?) -> Seconds? {
  @from else events[try after].at
}

// Returns whether the event at `position` comes in time to be the attempt's next step, with nothing
// before it that disqualifies the attempt.
fn Funnel.can_extend(self, events: [Event], attempt: [Size], position: Size) -> Bool {
  step = @steps[attempt.size]
  previous = attempt[attempt.size - 1]
  @is_in_time(events, attempt, events[position])
    and not events[previous + 1..position].any(event => @disqualifies(step, event))
}

// Returns whether the attempt's next step would be in time if it came with this event.
pub fn Funnel.is_in_time(self, events: [Event], attempt: [Size], event: Event) -> Bool {
  is_within(@within_seconds, events[attempt[0]].at, event)
    and is_within(@steps[attempt.size].within_seconds, events[attempt[attempt.size - 1]].at, event)
}

// Returns whether this event ends an attempt that has begun, and has yet to take `next`.
pub fn Funnel.disqualifies(self, next: Step, event: Event) -> Bool {
  @unless.has(event.kind) or next.unless.has(event.kind)
}

fn is_within(limit: Seconds?, since: Seconds, event: Event) -> Bool {
  if limit is some(most) { event.at - since <= most } else { true }
}
