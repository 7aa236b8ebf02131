import bitset { BitSet }
import ./funnel { Step }
import ./plain

const signup = Funnel {
  steps: [Step { event: :start_trial }, Step { event: :create_project }, Step { event: :pay }],
  within_seconds: 604_800,
}

test "after each portion, the totals are those of the visitors searched so far" {
  source = Dataset { seed: 3, visitors: 200 }
  everyone = plain.everyone(source)
  portion_size = each(7, 200, 1000)
  question = each(signup, Funnel { ..signup, from: 0 }, Funnel { ..signup, from: 3_000_000 })
  var search = Search(source, question, Group.everyone(source.visitors)), searched = 0
  while not search.scan.is_finished() {
    search.advance(portion_size)
    searched = min(searched + portion_size, source.visitors)
    expect search.totals() == plain.totals(source, question, everyone[..searched])
  }

  expect searched == source.visitors and search.tally.reached[2] > 0
}

type Kind = visit_site | start_trial | create_project | hit_error
type Limit = minutes | hours | days
data DrawnStep { kind: Kind, limit: Limit?, unless: Kind? }
type LaterSteps = List<DrawnStep> where it.size <= 3

fn event_of(kind: Kind) -> EventKind { EventKind.from_name(kind.name) else panic("no such event") }

fn events_of(kind: Kind?) -> List<EventKind> {
  if kind is some(one) { [event_of(one)] } else { [] }
}

table seconds_of(limit: Limit) -> Seconds {
  :minutes => 1200
  :hours   => 20_000
  :days    => 300_000
}

fn step_of(drawn: DrawnStep) -> Step {
  Step {
    event: event_of(drawn.kind),
    within_seconds: drawn.limit.map(seconds_of),
    unless: events_of(drawn.unless),
  }
}

test "any search of any group agrees with the plain answer" (
  seed: Int,
  left_out: List<u8>,
  first: DrawnStep,
  later: LaterSteps,
) {
  source = Dataset { seed, visitors: 40 }
  visitors = plain.everyone(source).filter(visitor => not left_out.has(u8(visitor)))

  // With no date or trail to count from, a first step can't have limits, so the funnel takes those.
  question = Funnel {
    steps: [Step { event: event_of(first.kind) }] + later.map(step_of),
    within_seconds: first.limit.map(seconds_of),
    unless: events_of(first.unless),
  }

  var search = Search(source, question, Group(BitSet.of(visitors)))
  while not search.scan.is_finished() { search.advance(16) }

  groups = search.dropouts()
  expect search.totals() == plain.totals(source, question, visitors)
  expect members_of(groups.dropped_out) == plain.dropouts(source, question, visitors, none)
  expect groups.stopped_before.map(members_of)
    == List.filled_by(later.size + 1, depth => plain.dropouts(source, question, visitors, depth))
  expect groups.by_reason.map(members_of)
    == DropReason.all.map(reason => plain.dropouts(source, question, visitors, none, reason))
}

fn members_of(group: Group) -> List<Size> {
  var scan = Scan(group)
  scan.take_portion(1000)
}

fn finished_search(source: Dataset, question: Funnel, group: Group, trail: Trail) -> Search {
  var search = Search(source, question, group, trail)
  while not search.scan.is_finished() { search.advance(16) }
  search
}

// Nearly everyone drops out of these, so a chain of them still has visitors at its end.
data Link {
  first: DrawnStep,
  second: DrawnStep?,
  limit: Limit?,
  unless: Kind?,
  from_week: Week?,
  is_fresh: Bool,
}

// Visitors arrive over 13 weeks, so these dates fall before some last steps and after others.
type Week = Int where 0 <= it <= 9

fn Link.question(self) -> Funnel {
  drawn: List<DrawnStep> = if @second is some(step) { [@first, step] } else { [@first] }
  Funnel {
    steps: drawn.map(step_of) + [Step { event: :pay }],
    within_seconds: @limit.map(seconds_of),
    unless: events_of(@unless),
    from: if @from_week is some(week) { week * 604_800 } else { none },
  }
}

test "each search in a chain goes on from the last step of the one before" (
  seed: Int,
  links: [Link; 4],
) {
  source = Dataset { seed, visitors: 60 }
  var group = Group.everyone(source.visitors), trail: Trail = []
  var visitors = plain.everyone(source), after: plain.LastSteps? = none
  for link in links {
    if link.is_fresh {
      trail = []
      after = none
    }

    question = link.question()
    search = finished_search(source, question, group, trail)
    groups = search.dropouts()
    expect search.totals() == plain.totals(source, question, visitors, after)
    expect groups.by_reason.map(members_of) == DropReason.all.map(
      reason => plain.dropouts(source, question, visitors, none, reason, after)
    )

    (group, trail) = (groups.dropped_out, groups.trail)
    (visitors, after) = (
      plain.dropouts(source, question, visitors, none, after: after),
      plain.last_steps(source, question, visitors, after),
    )
    expect members_of(group) == visitors
  }
}

test "a chain can go through every visit of a history, and then its trail stops growing" {
  source = Dataset { seed: 1, visitors: 60 }
  visits = plain.everyone(source)
    .map(visitor => source.history(visitor).events.count(event => event.kind == :visit_site))
  expect visits.max() is some(most) and 8 < most < 30

  // None of these visitors pays in the same second as a visit, so each drops out at every visit.
  question = Funnel {
    steps: [Step { event: :visit_site }, Step { event: :pay }],
    within_seconds: 0,
  }

  var group = Group.everyone(source.visitors), trail: Trail = []
  for depth in 0..40 {
    groups = finished_search(source, question, group, trail).dropouts()
    (group, trail) = (groups.dropped_out, groups.trail)
    expect group.size == visits.count(count => count > depth)
  }

  expect trail.is_empty()
}
