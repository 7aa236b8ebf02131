import ./plain
import ./reasons { DropReason, reason_for }

const create = Step { event: :create_project }
const invite = Step { event: :invite_teammate }
const pay = Step { event: :pay }

// Makes a history from words such as "c0 i10", each an event's letter and its time.
fn history_of(words: Str) -> History {
  var history = History(), now = 0
  for word in words.words() {
    kind: EventKind = match word[0] {
      'c' => :create_project
      'i' => :invite_teammate
      'p' => :pay
      'x' => :cancel_trial
      else => panic("an unknown letter")
    }

    at = word[1..].to_int() else panic("no time")
    history.add(kind, at - now)
    now = at
  }

  history
}

fn Funnel.on(self, words: Str, after: Size? = none) -> Attempt {
  @furthest_attempt(history_of(words), after)
}

test "steps count only in order" {
  funnel = Funnel { steps: [create, invite, pay] }
  expect funnel.on("") == []
  expect funnel.on("i0 p1") == []
  expect funnel.on("p0 i1 c2") == [2]
  expect funnel.on("c0 p1 i2") == [0, 2]
  expect funnel.on("c0 x1 i2 p3") == [0, 2, 3]
}

test "events in the same second keep their order" {
  funnel = Funnel { steps: [create, invite], within_seconds: 0 }
  expect funnel.on("c5 i5") == [0, 1]
  expect funnel.on("i5 c5") == [1]
}

test "one event never satisfies two steps" {
  funnel = Funnel { steps: [invite, invite, invite] }
  expect funnel.on("i0") == [0]
  expect funnel.on("i0 i0") == [0, 1]
}

test "a time limit includes its last second" {
  overall = Funnel { steps: [create, invite, pay], within_seconds: 10 }
  expect overall.on("c0 i6 p10") == [0, 1, 2]
  expect overall.on("c0 i6 p11") == [0, 1]

  per_step = Funnel { steps: [create, invite, Step { ..pay, within_seconds: 10 }] }
  expect per_step.on("c0 i50 p60") == [0, 1, 2]
  expect per_step.on("c0 i50 p61") == [0, 1]
}

test "the furthest attempt needn't use the first or the last event of a kind" {
  funnel = Funnel { steps: [create, invite, Step { ..pay, within_seconds: 2 }], within_seconds: 10 }
  expect funnel.on("c0 i1 c20 i21 i28 c29 p30 c40") == [2, 4, 6]
}

test "a disqualifying event stops only the attempts that it interrupts" {
  funnel = Funnel { steps: [create, invite, pay], unless: [:cancel_trial] }
  expect funnel.on("c0 i1 x2 p3") == [0, 1]
  expect funnel.on("x0 c1 i2 p3 x4") == [1, 2, 3]
  expect funnel.on("c0 i1 x2 c3 i4 p5") == [3, 4, 5]
}

test "a step's disqualifying events apply only just before it" {
  funnel = Funnel { steps: [create, invite, Step { ..pay, unless: [:cancel_trial] }] }
  expect funnel.on("c0 x1 i2 p3") == [0, 2, 3]
  expect funnel.on("c0 i1 x2 p3") == [0, 1]
  expect funnel.on("c0 i1 x2 i3 p4") == [0, 3, 4]
}

test "an event doesn't disqualify the attempt that it's a step of" {
  funnel = Funnel { steps: [create, invite, pay], unless: [:invite_teammate] }
  expect funnel.on("c0 i1 p2") == [0, 1, 2]
  expect funnel.on("c0 i1 i2 p3") == [0, 1]
}

test "of equal attempts, the first to arrive wins, with its steps as late as they can be" {
  expect Funnel { steps: [create, invite] }.on("c0 c5 i9 c20 i21") == [1, 2]
}

test "a search after a step doesn't see it, but sees a later event in the same second" {
  funnel = Funnel { steps: [invite, pay] }
  expect funnel.on("i0 i5 p6", after: 1) == []
  expect funnel.on("i0 i5 i5 p6", after: 1) == [2, 3]
}

test "a first step's conditions apply since the step that the search begins after" {
  funnel = Funnel { steps: [Step { ..invite, within_seconds: 10, unless: [:cancel_trial] }, pay] }
  expect funnel.on("c0 c5 i15 p99", after: 1) == [2, 3]
  expect funnel.on("c0 c5 i16 p99", after: 1) == []
  expect funnel.on("x0 x0 i1 x2 p3", after: 1) == [2, 4]
  expect funnel.on("c0 x0 i1", after: 0) == []

  // An invitation that's too late to begin an attempt doesn't displace one that wasn't.
  expect funnel.on("c0 i1 i11 p12", after: 0) == [1, 3]
}

test "the funnel's own conditions apply only from its first step" {
  funnel = Funnel { steps: [invite, pay], within_seconds: 10, unless: [:cancel_trial] }
  expect funnel.on("c0 x1 i50 p60", after: 0) == [2, 3]
  expect funnel.on("c0 i50 p61", after: 0) == [1]
  expect funnel.on("c0 i1 x2 p3", after: 0) == [1]
}

test "a search from a date sees all of that second, and nothing before it" {
  funnel = Funnel { steps: [invite, pay], from: 5 }
  expect funnel.on("") == []
  expect funnel.on("i4 p6") == []
  expect funnel.on("i4 i5 p5") == [1, 2]
  expect funnel.on("i0 p1 i9") == [2]
  expect Funnel { ..funnel, from: 0 }.on("i0 p0") == [0, 1]
  expect Funnel { ..funnel, from: Int.max_value() }.on("i0 p9") == []
}

const soon_invite = Step { ..invite, within_seconds: 10, unless: [:cancel_trial] }

test "a first step's conditions apply since the date" {
  funnel = Funnel { steps: [soon_invite, pay], from: 5 }
  expect funnel.on("c0 i15 p99") == [1, 2]
  expect funnel.on("c9 i16 p99") == []
  expect funnel.on("x4 i5 x5 p6") == [1, 3]
  expect funnel.on("x5 i5") == []
  expect funnel.on("i5 i16 p17") == [0, 2]
}

test "the funnel's own conditions don't apply since the date" {
  funnel = Funnel { steps: [invite, pay], within_seconds: 10, unless: [:cancel_trial], from: 5 }
  expect funnel.on("x6 i50 p60") == [1, 2]
  expect funnel.on("i50 p61") == [0]
  expect funnel.on("i5 x6 p7") == [0]
}

test "a search from a date and after a step sees only what both allow" {
  funnel = Funnel { steps: [soon_invite], from: 5 }
  expect funnel.on("c0 i1 x4 i15", after: 0) == [3]
  expect funnel.on("i5 x6 c7 i7", after: 2) == [3]
  expect funnel.on("i5 i5", after: 1) == []

  // The time limit counts from the date, even if the step came later.
  expect funnel.on("c9 i16", after: 0) == []
}

fn Funnel.why(self, words: Str) -> DropReason? {
  reason_for(self, history_of(words).events, @on(words))
}

const limited = Funnel { steps: [create, invite, pay], within_seconds: 10, unless: [:cancel_trial] }

test "only a dropout has a reason" {
  expect limited.why(each("", "i0 x1 p2", "c0 i1 p2 x3 p20")) is none
  expect limited.why(each("c0", "c0 c1", "x0 i0 p0 c0")) == :stalled
}

test "the first event that fits gives the reason" {
  expect limited.why("c0 i11 p12") == :late
  expect limited.why("c0 x1 p2 i3") == :disqualified
  expect limited.why("c0 p1 x2 i11") == :skipped
  expect limited.why("c0 p1 i2") == :stalled
}

test "an event disqualifies only while the next step would be in time" {
  expect limited.why("c0 i6 x10") == :disqualified
  expect limited.why("c0 i6 x11") == :stalled
  expect limited.why("c0 i6 x11 p12") == :late

  per_step = Funnel {
    steps: [create, invite, Step { ..pay, within_seconds: 2, unless: [:cancel_trial] }],
  }

  expect per_step.why("c0 i6 x8") == :disqualified
  expect per_step.why("c0 i6 x9") == :stalled
  expect per_step.why("c0 x1") == :stalled
}

test "an event that fits several reasons gives the first listed" {
  funnel = Funnel { ..limited, unless: [:invite_teammate, :pay] }
  expect funnel.why("c0 p10") == :disqualified
  expect funnel.why("c0 p11") == :skipped
  expect funnel.why("c0 i11") == :late
  expect Funnel { ..limited, steps: [create, pay, pay] }.why("c0 p11") == :late
}

test "the reason is that of the attempt that gives the delays" {
  expect limited.why("c0 i1 c20 i21 x22") == :stalled
  expect limited.why("c0 c5 i9 x15") == :disqualified
}

// Few kinds and short times, so that steps, limits and disqualifying events often meet.
type Kind = Int where 0 <= it <= 2
type Short = Int where 0 <= it <= 4
data DrawnStep { kind: Kind, limit: Short?, unless: Kind? }

fn kinds_of(kind: Kind?) -> List<EventKind> {
  if kind is some(index) { [EventKind.all[index]] } else { [] }
}

test "the search agrees with trying every attempt" (
  steps: [DrawnStep; 4],
  limit: Short?,
  unless: Kind?,
  date: Short,
  drawn: [(Kind, Short); 14],
) {
  funnel = Funnel {
    steps: steps.map(step => Step {
      event: EventKind.all[step.kind],
      within_seconds: step.limit,
      unless: kinds_of(step.unless),
    }),
    within_seconds: if limit is some(short) { 3 * short } else { none },
    unless: kinds_of(unless),
  }

  var history = History()
  for (kind, gap) in drawn { history.add(EventKind.all[kind], gap) }

  afters: List<Size?> = [none, 0, 3, 8, 13]
  dates: List<Seconds?> = [none, date, history.events[5].at, history.events[5].at + 1]
  for from in dates {
    question = Funnel { ..funnel, from }
    for after in afters {
      attempt = question.furthest_attempt(history, after)
      expect plain.best_attempt(question, history.events, after) == attempt
      expect plain.reason_of(question, history.events, attempt)
        == reason_for(question, history.events, attempt)
    }
  }
}
