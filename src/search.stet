// Answers one funnel question about a group, a portion at a time.
import cores
import json { Json }
import ./dataset { Dataset }
import ./delays { Delays, is_median }
import ./events { EventKind, History, Seconds }
import ./funnel { Attempt, Funnel }
import ./groups { Group, Scan }
import ./reasons { DropReason, Lost, reason_for }
import ./tally { Dropouts, Tally }
import ./trails { Trail, last_step }

pub type Search {
  pub readonly source: Dataset,
  pub readonly question: Funnel,
  // The search goes on from each member's last step in this. If it's empty, only the question's
  // `from` hides any of a history.
  pub readonly trail: Trail,
  pub readonly scan: Scan,
  tally: Tally,
  delays: List<Delays>,  // One for each step. With no start, the first step's stays empty.
  // For each visitor who's been counted, when they took their steps.
  times: ProofOnly<List<List<Seconds>>> = proof_only([]),
}
  claim @tally.reached.size == @question.steps.size and @tally.next_visitor <= @scan.next
  claim @scan.taken == @tally.counted.size

  // Those who've been counted are exactly the group's members so far, each by their furthest
  // attempt.
  claim every visitor: Size {
    @tally.counted.any(entry => entry.visitor == visitor)
      == (@scan.group.has(visitor) and visitor < @scan.next)
  }
  claim every entry in @tally.counted {
    entry.depth == follow(@question, @trail, @source.history(entry.visitor)).times.size
      and entry.reason == follow(@question, @trail, @source.history(entry.visitor)).reason
  }

  // A step's delays are those of exactly the counted visitors who reached it.
  claim @times.size == @tally.counted.size and @delays.size == @question.steps.size
  claim every at, entry in @tally.counted {
    @times[at] == follow(@question, @trail, @source.history(entry.visitor)).times
  }
  claim every step, seen in @delays { seen.added == delays_before(step, @has_start(), @times) }

// A first step has a delay only if there's a date or an earlier step to count it from.
spec fn Search.has_start(self) -> Bool { @question.from is not none or not @trail.is_empty() }

spec fn has_delay(step: Int, has_start: Bool, times: [Seconds]) -> Bool {
  0 <= step < times.size and (step > 0 or has_start)
}

spec fn delays_before(step: Int, has_start: Bool, attempts: [List<Seconds>]) -> [Int] {
  attempts
    .filter(times => has_delay(step, has_start, times))
    .map(times => delay_before(step, times))
}

spec fn delay_before(step: Int, times: [Seconds]) -> Int {
  (times.get(step) else 0) - if step == 0 { 0 } else { times.get(step - 1) else 0 }
}

pub fn Search.new(
  source: Dataset,
  take question: Funnel,
  take group: Group,
  take trail: Trail = [],
) -> Search {
  claim result.source == source and identical(result.question, question)
  claim identical(result.scan.group, group) and result.scan.next == 0
  claim identical(result.trail, trail)

  steps = question.steps.size
  Search {
    source,
    question,
    trail,
    scan: Scan(group),
    tally: Tally(steps),
    delays: List.filled(steps, Delays()),
  }
}

// The task was canceled, and the portion wasn't counted.
pub data Interrupted {}

// Searches the next portion on a helper thread, so that other connections are served meanwhile.
pub fn Search.advance(edit self, portion_size: Size) fails Interrupted {
  // It stays the same search.
  claim @source == old @source and identical(@question, old @question)
  claim identical(@scan.group, old @scan.group) and identical(@trail, old @trail)

  // It goes through a whole portion, or all that's left.
  claim if succeeds {
    @scan.taken == old @scan.taken + portion_size or @scan.is_finished()
  }

  var scan = @scan
  visitors = scan.take_portion(portion_size)
  source = @source
  question = @question
  trail = @trail
  found = cores.compute(
    () => Frozen.of(visitors.map(visitor => follow(question, trail, source.history(visitor))))
  ) else fail Interrupted {}

  has_start = question.from is not none or not trail.is_empty()
  prove every at in 0..visitors.size { visitors.has(visitors[at]) }
  prove every visitor in visitors { @scan.next <= visitor < scan.next }
  for at, journey in found.value {
    invariant at == visitors.size or @tally.next_visitor <= visitors[at]
    invariant @tally.reached.size == @question.steps.size and @tally.next_visitor <= scan.next
    invariant @tally.counted.size == @scan.taken + at
    invariant @times.size == @tally.counted.size and @delays.size == @question.steps.size
    invariant every index, entry in @tally.counted {
      @times[index] == follow(@question, @trail, @source.history(entry.visitor)).times
    }

    invariant every step, seen in @delays {
      seen.added == delays_before(step, @has_start(), @times)
    }

    invariant every visitor: Size {
      @tally.counted.any(entry => entry.visitor == visitor)
        == ((@scan.group.has(visitor) and visitor < @scan.next) or visitors[..at].has(visitor))
    }

    prove journey == follow(@question, @trail, @source.history(visitors[at]))
    times = journey.times
    @tally.add(visitors[at], times.size, journey.reason)
    add_delays(edit @delays, has_start, times)
    prove every step in 0..@delays.size {
      delays_before(step, @has_start(), @times + [times])
        == delays_before(step, @has_start(), @times)
          + if has_delay(step, @has_start(), times) { [delay_before(step, times)] } else { [] }
    }

    @times = proof_only(@times + [times])
  }

  @scan = scan
}

fn add_delays(edit by_step: [Delays], has_start: Bool, times: [Seconds]) {
  require times.size <= by_step.size
  claim every step, seen in by_step {
    seen.added
      == (old by_step)[step].added
        + if has_delay(step, has_start, times) { [delay_before(step, times)] } else { [] }
  }

  if has_start and times.first() is some(first) { by_step[0].add(first) }
  for step in 1..times.size { by_step[step].add(times[step] - times[step - 1]) }
}

// When each step of a visitor's furthest attempt was taken, and why they dropped out, if they did.
// Times count from the question's `from`, or else from their last step in the trail, or else from
// when the records begin.
data Journey { times: List<Seconds>, reason: DropReason? }

fn follow(question: Funnel, trail: Trail, history: History) -> Journey {
  spec dropped = last_step(trail, history)
  spec furthest = question.furthest_attempt(history, dropped)
  claim result.times.size == furthest.size
  claim every step, position in furthest {
    result.times[step] == history.events[position].at - question.origin(history.events, dropped)
  }

  claim result.reason == reason_for(question, history.events, furthest)

  after = last_step(trail, history)
  start = question.start_time(history.events, after) else 0
  attempt = question.furthest_attempt(history, after)
  Journey {
    times: attempt.map(position => history.events[position].at - start),
    reason: reason_for(question, history.events, attempt),
  }
}

pub data StepTotal { event: EventKind, visitors: Int, median_delay_seconds: Seconds?, lost: Lost? }
pub StepTotal is Json

pub fn Search.totals(self) -> List<StepTotal> {
  claim result.size == @question.steps.size
  claim every step, total in result {
    total.event == @question.steps[step].event
      and total.visitors == @tally.counted.count(entry => entry.depth > step)
  }

  claim every step, total in result {
    is_median(total.median_delay_seconds, delays_before(step, @has_start(), @times))
  }

  // No step has more visitors than the one before, or than were searched.
  claim every step in 1..result.size { result[step].visitors <= result[step - 1].visitors }
  claim every total in result { 0 <= total.visitors <= @scan.taken }

  // Each step after the first has its dropouts by reason, and they add up to all that it lost.
  claim every step, total in result { (total.lost is none) == (step == 0) }
  claim every step in 1..result.size {
    result[step].lost is some(lost)
      and lost.total() == result[step - 1].visitors - result[step].visitors
      and every reason: DropReason {
        lost.count(reason)
          == @tally.counted.count(entry => entry.depth == step and entry.reason == reason)
      }
  }

  List.filled_by(@question.steps.size, step => StepTotal {
    event: @question.steps[step].event,
    visitors: @tally.reached[step],
    median_delay_seconds: @delays[step].median(),
    lost: if step > 0 { @tally.lost[step] } else { none },
  })
}

// These three never run, and only serve the claims of `dropouts`. A search itself goes by `follow`.
// As spec functions, they'd need a proof that making up a history can't overflow.
fn Search.claimed_attempt(self, visitor: Size) -> Attempt {
  history = @source.history(visitor)
  @question.furthest_attempt(history, last_step(@trail, history))
}

fn Search.claimed_depth(self, visitor: Size) -> Size { @claimed_attempt(visitor).size }

fn Search.claimed_reason(self, visitor: Size) -> DropReason? {
  reason_for(@question, @source.history(visitor).events, @claimed_attempt(visitor))
}

// This is the only way to a search's groups, so nobody sees part of one.
pub fn Search.dropouts(self) -> Dropouts {
  proved require @scan.is_finished()

  // Of the whole group that was searched, each has exactly those who dropped out there.
  claim result.stopped_before.size == @question.steps.size
  claim every depth, members in result.stopped_before {
    every visitor: Size {
      members.has(visitor) == (@scan.group.has(visitor) and @claimed_depth(visitor) == depth)
    }
  }

  claim every visitor: Size {
    result.dropped_out.has(visitor)
      == (@scan.group.has(visitor) and 0 < @claimed_depth(visitor) < @question.steps.size)
  }

  claim result.by_reason.size == DropReason.all.size
  claim every reason: DropReason {
    every visitor: Size {
      result.by_reason[Int(reason)].has(visitor)
        == (@scan.group.has(visitor) and @claimed_reason(visitor) == reason)
    }
  }

  // A later question goes on from the last step of the attempt that was counted here.
  claim every visitor: Size {
    if result.dropped_out.has(visitor) {
      last_step(result.trail, @source.history(visitor)) is some(position)
        and position == @claimed_attempt(visitor).last()
    }
  }

  prove every entry in @tally.counted { entry.depth == @claimed_depth(entry.visitor) }
  prove every entry in @tally.counted { entry.reason == @claimed_reason(entry.visitor) }

  // Each funnel in a trail uses up one of a member's events. So only an empty group's trail could
  // grow without limit, and nobody needs that one.
  @tally.dropouts(if @scan.taken == 0 { [] } else { @trail + [Frozen.of(@question)] })
}
