// The names that clients have for groups.
import codec
import ./groups { Group }
import ./reasons { DropReason }
import ./tally { Dropouts }
import ./trails { Trail }

// Names one funnel's groups. Whoever has it may use them, so it mustn't be guessable.
pub type Token = Text

pub fn new_token() -> Token { codec.hex(Random.bytes(16)) }

// "TOKEN" is all who dropped out, and "TOKEN.2" is those who took exactly two steps.
pub data Handle { token: Token, depth: Size? = none }

pub Handle is Shown {
  fn text(self) -> Text {
    if @depth is some(depth) { "{@token}.{depth}" } else { @token }
  }
}

pub Handle is FromText {
  misfit = "must be a group's handle"

  fn read(text: Str) -> Handle? {
    (token, suffix) = text.cut('.')
    digits = suffix else return Handle { token }
    Handle { token, depth: try Size.of(try digits.parse_digits(10)) }
  }
}

// Returns whether a funnel with this many steps has such a group.
pub fn Handle.fits(self, steps: Size) -> Bool {
  claim result == not (@depth is some(depth) and depth >= steps)

  if @depth is some(depth) { depth < steps } else { true }
}

pub fn Handle.pick(self, dropouts: Dropouts) -> Group {
  require @fits(dropouts.stopped_before.size)
  claim if @depth is none { identical(result, dropouts.dropped_out) }
  claim if @depth is some(depth) { identical(result, dropouts.stopped_before[depth]) }

  if @depth is some(depth) { dropouts.stopped_before[depth] } else { dropouts.dropped_out }
}

// Who a call is about: a handle's group, or just those in it who dropped out for one reason.
// With `after_drop`, it's only about what they did after their last step.
pub data Selection { handle: Handle, reason: DropReason? = none, after_drop: Bool = false }
  where handle.depth != 0 or (reason is none and not after_drop)

pub fn Selection.pick(self, dropouts: Dropouts) -> Group {
  claim if @reason is none { identical(result, @handle.pick(dropouts)) }
  claim if @reason is some(reason) {
    every visitor: Size {
      result.has(visitor)
        == (@handle.pick(dropouts).has(visitor) and dropouts.by_reason[Int(reason)].has(visitor))
    }
  }

  group = @handle.pick(dropouts)
  if @reason is some(reason) { group.narrow(dropouts.by_reason[Int(reason)]) } else { group }
}

// Returns the trail to go on from, which is empty for a search of whole histories.
pub fn Selection.trail(self, dropouts: Dropouts) -> Trail {
  claim if @after_drop { identical(result, dropouts.trail) } else { result.is_empty() }

  if @after_drop { dropouts.trail } else { [] }
}

test "a handle reads back" (depth: Size?) {
  handle = Handle { token: "9f", depth }
  expect Handle.read("{handle}") == handle
}

expect Handle.read(each("9f.", "9f.x", "9f.-1", "9f.1.2", "9f.99999999999999999999")) is none

test "tokens have 128 bits, and differ in every part" {
  tokens = List.filled_by(20, _ => new_token())
  expect tokens.all(token => token.size == 32) and Set.of(tokens).size == 20
  for at in 0..32 { expect tokens.any(token => token[at] != tokens[0][at]) }
}
