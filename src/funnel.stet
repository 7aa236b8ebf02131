// What a funnel is, and how far one visitor gets through it.
import json { Json }
import ./events { Event, EventKind, History, Seconds }

pub const max_steps = 16

// The time limit and the disqualifying events apply between the previous step and this one.
pub data Step { event: EventKind, within_seconds: Seconds? = none, unless: List<EventKind> = [] }
pub Step is Json

// The time limit and the disqualifying events apply from an attempt's first step to its last.
pub data Funnel { steps: List<Step>, within_seconds: Seconds? = none, unless: List<EventKind> = [] }

// The positions in a history of the events that satisfy a funnel's first few steps.
pub type Attempt = List<Size>

// Defines a valid attempt. Its positions only rise, so one event never satisfies two steps.
pub spec fn Funnel.is_valid(self, events: [Event], attempt: [Size]) -> Bool {
  attempt.size <= @steps.size
    and every step in 0..attempt.size {
      attempt[0] <= attempt[step] < events.size
        and events[attempt[step]].kind == @steps[step].event
        and not exceeds(events[attempt[step]].at - events[attempt[0]].at, @within_seconds)
    }
    and every step in 1..attempt.size {
      @may_follow(events, step, attempt[step - 1], attempt[step])
    }
}

spec fn Funnel.may_follow(self, events: [Event], step: Int, from: Int, to: Int) -> Bool {
  0 <= step < @steps.size
    and 0 <= from < to < events.size
    and not exceeds(events[to].at - events[from].at, @steps[step].within_seconds)
    and every between in from + 1..to {
      not @unless.has(events[between].kind) and not @steps[step].unless.has(events[between].kind)
    }
}

spec fn exceeds(elapsed: Int, limit: Seconds?) -> Bool { limit is some(most) and elapsed > most }

// Returns a valid attempt that no other goes further than, which is empty if the visitor never
// entered the funnel. Of several, it's the one that gets there first.
//
// One pass is enough, because of the attempts that have reached a step, the most recent one also
// started last. So it has the most time left and the fewest events against it.
pub fn Funnel.furthest_attempt(self, history: History) -> Attempt {
  claim @is_valid(history.events, result)

  events = history.events

  // For each step reached so far, the most recent attempt to reach it.
  var latest = List<Attempt>()
  var furthest: Attempt = []
  for position in 0..events.size {
    // Later steps go first, so that each builds on an attempt from before this event.
    for step in reverse 0..min(latest.size + 1, @steps.size) {
      if events[position].kind != @steps[step].event { continue }
      if step > 0 and not @can_extend(events, latest[step - 1], position) { continue }

      attempt: Attempt = if step == 0 { [position] } else { latest[step - 1] + [position] }
      if step == latest.size {
        furthest = attempt
        latest.push(attempt)
      } else {
        latest[step] = attempt
      }
    }
  }

  furthest
}

// Returns whether the event at `position` comes in time to be the attempt's next step, with nothing
// before it that disqualifies the attempt.
fn Funnel.can_extend(self, events: [Event], attempt: [Size], position: Size) -> Bool {
  step = @steps[attempt.size]
  previous = attempt[attempt.size - 1]
  is_within(@within_seconds, events[attempt[0]], events[position])
    and is_within(step.within_seconds, events[previous], events[position])
    and not events[previous + 1..position].any(
      event => @unless.has(event.kind) or step.unless.has(event.kind)
    )
}

fn is_within(limit: Seconds?, from: Event, to: Event) -> Bool {
  if limit is some(most) { to.at - from.at <= most } else { true }
}
