// What a visitor can do, and the record of what one did.
import json { Json }

pub type EventKind =
  | visit_site
  | view_pricing
  | start_trial
  | create_project
  | invite_teammate
  | hit_error
  | contact_support
  | cancel_trial
  | pay

pub EventKind is Json

// A length of time, or a time counted from when the records begin.
pub type Seconds = Int where it >= 0

pub data Event { kind: EventKind, at: Seconds }
pub Event is Json { kind as "event" }

// One visitor's events, oldest first. Those in the same second happened in the order listed.
pub type History { pub readonly events: List<Event> }
  claim every later in 0..@events.size {
    every earlier in 0..later { @events[earlier].at <= @events[later].at }
  }

pub fn History.new() -> History { History { events: [] } }

// Adds an event, `gap` after the previous one. The first is `gap` after the records begin.
pub fn History.add(edit self, kind: EventKind, gap: Seconds) {
  previous = @events.last()?.at else 0
  @events.push(Event { kind, at: previous + gap })
}
