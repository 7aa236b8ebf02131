// The made-up visitors. A history depends only on the seed and the visitor's number, so it's made
// again whenever it's needed, and none is stored.
import random { Rng }
import ./events { EventKind, History, Seconds }

const minute = 60
const hour = 60 * minute
const day = 24 * hour
const arrival_period = 90 * day
const max_history_size = 60

// A group takes a bit for each visitor, so this also bounds the memory that one call can hold.
pub type VisitorCount = Int where 0 <= it <= 10_000_000

// The visitors are numbered from 0.
pub data Dataset { seed: Int, visitors: VisitorCount }

// How far someone has come with the product, which decides what they may do next.
type Stage = browsing | trying | building | sharing | paying

pub fn Dataset.history(self, visitor: Size) -> History {
  var rng = random.stream(@seed, visitor), history = History(), stage = Stage.browsing
  chance_of_staying = 0.7 + 0.25 * rng.float()
  history.add(:visit_site, rng.below(arrival_period))
  while history.events.size < max_history_size and rng.chance(chance_of_staying) {
    kind = pick_kind(edit rng, stage)
    history.add(kind, pick_gap(edit rng, kind))
    stage = stage_after(stage, kind)
  }

  history
}

// The chance that someone's next event is of this kind. Each stage's add up to 100.
table percent_chance(stage: Stage, kind: EventKind) -> Int {
  :browsing                        | :visit_site      => 45
  :browsing                        | :view_pricing    => 25
  :browsing                        | :start_trial     => 30
  :trying or :building or :sharing | :visit_site      => 25
  :trying or :building or :sharing | :view_pricing    => 10
  :trying or :building or :sharing | :hit_error       => 8
  :trying or :building or :sharing | :contact_support => 5
  :trying                          | :create_project  => 42
  :trying                          | :cancel_trial    => 9
  :trying                          | :pay             => 1
  :building                        | :create_project  => 16
  :building                        | :invite_teammate => 27
  :building                        | :cancel_trial    => 5
  :building                        | :pay             => 4
  :sharing                         | :create_project  => 14
  :sharing                         | :invite_teammate => 14
  :sharing                         | :cancel_trial    => 3
  :sharing                         | :pay             => 21
  :paying                          | :visit_site      => 45
  :paying                          | :create_project  => 25
  :paying                          | :invite_teammate => 20
  :paying                          | :hit_error       => 5
  :paying                          | :contact_support => 5
  _                                | _                => 0
}

table stage_after(stage: Stage, kind: EventKind) -> Stage {
  _         | :start_trial     => :trying
  _         | :cancel_trial    => :browsing
  _         | :pay             => :paying
  :trying   | :create_project  => :building
  :building | :invite_teammate => :sharing
  _         | _                => stage
}

// The longest that someone takes over an event, unless they go away first.
table usual_gap(kind: EventKind) -> Seconds {
  :view_pricing or :hit_error => 5 * minute
  :start_trial                => 20 * minute
  :create_project             => 40 * minute
  :contact_support            => 2 * hour
  :invite_teammate            => 12 * hour
  :visit_site                 => 2 * day
  :cancel_trial or :pay       => 4 * day
}

fn pick_kind(edit rng: Rng, stage: Stage) -> EventKind {
  var roll = rng.below(100)
  for kind in EventKind.all {
    roll -= percent_chance(stage, kind)
    if roll < 0 { return kind }
  }

  panic("a stage's chances add up to 100")
}

fn pick_gap(edit rng: Rng, kind: EventKind) -> Seconds {
  absence = if rng.chance(0.08) { rng.below(14 * day) } else { 0 }
  absence + rng.below(usual_gap(kind))
}
