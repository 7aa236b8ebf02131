// Answers one funnel question about a group, a portion at a time.
import cores
import json { Json }
import ./dataset { Dataset }
import ./delays { Delays }
import ./events { EventKind, History, Seconds }
import ./funnel { Funnel }
import ./groups { Group, Scan }
import ./tally { Dropouts, Tally }

pub type Search {
  source: Dataset,
  question: Funnel,
  pub readonly scan: Scan,
  tally: Tally,
  delays: List<Delays>,  // One for each step. The first step's stays empty.
}
  claim @tally.reached.size == @question.steps.size and @tally.next_visitor <= @scan.next

  // Those who've been counted are exactly the group's members so far, each by their furthest
  // attempt.
  claim every visitor: Size {
    @tally.counted.any(entry => entry.visitor == visitor)
      == (@scan.group.has(visitor) and visitor < @scan.next)
  }
  claim every entry in @tally.counted {
    entry.depth == step_times(@question, @source.history(entry.visitor)).size
  }

pub fn Search.new(source: Dataset, take question: Funnel, take group: Group) -> Search {
  steps = question.steps.size
  Search {
    source,
    question,
    scan: Scan(group),
    tally: Tally(steps),
    delays: List.filled(steps, Delays()),
  }
}

// The task was canceled, and the portion wasn't counted.
pub data Interrupted {}

// Searches the next portion on a helper thread, so that other connections are served meanwhile.
pub fn Search.advance(edit self, portion_size: Size) fails Interrupted {
  var scan = @scan
  visitors = scan.take_portion(portion_size)
  source = @source
  question = @question
  found = cores.compute(
    () => Frozen.of(visitors.map(visitor => step_times(question, source.history(visitor))))
  ) else fail Interrupted {}

  prove every at in 0..visitors.size { visitors.has(visitors[at]) }
  prove every visitor in visitors { @scan.next <= visitor < scan.next }
  for at, times in found.value {
    invariant at == visitors.size or @tally.next_visitor <= visitors[at]
    invariant @tally.reached.size == @question.steps.size and @tally.next_visitor <= scan.next
    invariant every visitor: Size {
      @tally.counted.any(entry => entry.visitor == visitor)
        == ((@scan.group.has(visitor) and visitor < @scan.next) or visitors[..at].has(visitor))
    }

    prove times.size == step_times(@question, @source.history(visitors[at])).size
    @tally.add(visitors[at], times.size)
    for step in 1..times.size { @delays[step].add(times[step] - times[step - 1]) }
  }

  @scan = scan
}

// Returns when each step of the furthest attempt was taken.
fn step_times(question: Funnel, history: History) -> List<Seconds> {
  claim result.size == question.furthest_attempt(history).size

  question.furthest_attempt(history).map(position => history.events[position].at)
}

pub data StepTotal { event: EventKind, visitors: Int, median_delay_seconds: Seconds? }
pub StepTotal is Json

pub fn Search.totals(self) -> List<StepTotal> {
  List.filled_by(@question.steps.size, step => StepTotal {
    event: @question.steps[step].event,
    visitors: @tally.reached[step],
    median_delay_seconds: @delays[step].median(),
  })
}

// This is the only way to a search's groups, so nobody sees part of one.
pub fn Search.dropouts(self) -> Dropouts {
  proved require @scan.is_finished()

  @tally.dropouts()
}
