// Why a visitor dropped out of a funnel.
import json { Json }
import ./events { Event, History }
import ./funnel { Funnel }

pub type DropReason = late | disqualified | skipped | stalled
pub DropReason is Json

// Returns why an attempt went no further, or none if it never began or has every step.
pub fn reason_for(funnel: Funnel, events: [Event], attempt: [Size]) -> DropReason? {
  claim (result is not none) == (0 < attempt.size < funnel.steps.size)
  claim if result is some(reason) { is_reason(funnel, events, attempt, reason) }

  if attempt.is_empty() or attempt.size >= funnel.steps.size { return none }
  next = funnel.steps[attempt.size]
  beyond = funnel.steps[attempt.size + 1..]
  for position in attempt[attempt.size - 1] + 1..events.size {
    invariant every earlier in attempt[attempt.size - 1] + 1..position {
      reason_at(funnel, events, attempt, earlier) is none
    }

    event = events[position]
    if event.kind == next.event { return :late }
    if funnel.disqualifies(next, event) and funnel.is_in_time(events, attempt, event) {
      return :disqualified
    }

    if beyond.any(step => step.event == event.kind) { return :skipped }
  }

  :stalled
}

// Nobody is called late who took the next step in time.
pub proof fn late_is_too_late(funnel: Funnel, history: History, after: Size?) {
  spec events = history.events
  spec attempt = funnel.furthest_attempt(history, after)
  claim if reason_for(funnel, events, attempt) == :late {
    any position in attempt[attempt.size - 1] + 1..events.size {
      events[position].kind == funnel.steps[attempt.size].event
        and funnel.is_overdue(events, attempt, position)
    }
  }

  // Otherwise the attempt could have gone further.
  if 0 < attempt.size < funnel.steps.size {
    prove every position in attempt[attempt.size - 1] + 1..events.size {
      if reason_at(funnel, events, attempt, position) == :late
          and every earlier in attempt[attempt.size - 1] + 1..position {
            reason_at(funnel, events, attempt, earlier) is none
          } {
        funnel.is_overdue(events, attempt, position)
      }
    } by {
      prove not funnel.is_valid(events, after, attempt + [Size(position)])
    }
  }
}

// The first event after the last step that gives a reason decides. If none does, they stalled.
pub spec fn is_reason(
  funnel: Funnel,
  events: [Event],
  attempt: [Size],
  reason: DropReason,
) -> Bool {
  last_step = attempt.last() else return false
  if reason == :stalled {
    every position in last_step + 1..events.size {
      reason_at(funnel, events, attempt, position) is none
    }
  } else {
    any decisive in last_step + 1..events.size {
      reason_at(funnel, events, attempt, decisive) == reason
        and every earlier in last_step + 1..decisive {
          reason_at(funnel, events, attempt, earlier) is none
        }
    }
  }
}

spec fn reason_at(funnel: Funnel, events: [Event], attempt: [Size], position: Int) -> DropReason? {
  next = try funnel.steps.get(attempt.size)
  kind = try events.get(position)?.kind
  if kind == next.event {
    :late
  } else if (funnel.unless.has(kind) or next.unless.has(kind))
      and not funnel.is_overdue(events, attempt, position) {
    :disqualified
  } else if any step in attempt.size + 1..funnel.steps.size { funnel.steps[step].event == kind } {
    :skipped
  } else {
    none
  }
}

// How many dropped out for each reason.
pub data Lost { late: Int, disqualified: Int, skipped: Int, stalled: Int }

pub const nobody = Lost { late: 0, disqualified: 0, skipped: 0, stalled: 0 }

pub fn Lost.add(edit self, reason: DropReason) {
  claim every other: DropReason {
    @count(other) == (old self).count(other) + if other == reason { 1 } else { 0 }
  }

  match reason {
    :late => @late += 1
    :disqualified => @disqualified += 1
    :skipped => @skipped += 1
    :stalled => @stalled += 1
  }
}

pub spec fn Lost.count(self, reason: DropReason) -> Int {
  match reason {
    :late => @late
    :disqualified => @disqualified
    :skipped => @skipped
    :stalled => @stalled
  }
}

pub spec fn Lost.total(self) -> Int { @late + @disqualified + @skipped + @stalled }
