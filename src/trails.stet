// Where a group's members took their last step. Like a history, that's worked out again whenever
// it's needed, so a group takes no more memory for it.
import ./events { History }
import ./funnel { Funnel }

// The funnels that led to a group. Each after the first went on from the last step of the one
// before, and has only its own `from`. They're kept here even after their calls are released.
pub type Trail = List<Frozen<Funnel>>

// Returns the position of a member's last step in the trail's last funnel. With no funnels, there's
// no such step.
pub fn last_step(trail: [Frozen<Funnel>], history: History) -> Size? {
  claim terminates
  claim if trail.is_empty() { result is none }

  latest = try trail.last()

  // allow(deep-input): each funnel takes a step, so a member's trail is no longer than their history
  latest.value.furthest_attempt(history, last_step(trail[..trail.size - 1], history)).last()
}
