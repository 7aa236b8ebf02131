// A funnel's running totals, and who dropped out where.
import bitset { BitSet }
import ./groups { Group }
import ./reasons { DropReason, Lost }
import ./trails { Trail }

// A visitor's depth is how many steps their furthest attempt has. Only a dropout has a reason.
pub data Counted { visitor: Size, depth: Size, reason: DropReason? }

pub type Tally {
  // For each step, how many visitors reached it.
  pub readonly reached: List<Int>,
  // For each step, how many reached the one before but not this one. The first step's stays empty.
  pub readonly lost: List<Lost>,
  // For each step, who took all the steps before it, but not this one.
  pub readonly stopped_before: List<BitSet>,
  // Who took the first step, but not the last.
  pub readonly dropped_out: BitSet,
  // For each reason, who dropped out for it at any step.
  pub readonly by_reason: List<BitSet>,
  // Visitors are added in rising order, and this is the lowest number that's still allowed.
  pub readonly next_visitor: Int = 0,
  pub readonly counted: ProofOnly<List<Counted>> = proof_only([]),
}
  claim @stopped_before.size == @reached.size and @lost.size == @reached.size
  claim @by_reason.size == DropReason.all.size

  // A visitor counts once.
  claim every entry in @counted { entry.visitor < @next_visitor }
  claim every at in 1..@counted.size { @counted[at - 1].visitor < @counted[at].visitor }
  claim every step, total in @reached { total == @counted.count(entry => entry.depth > step) }

  // No step has more visitors than the one before.
  claim every step in 1..@reached.size { @reached[step] <= @reached[step - 1] }

  // Every dropout is counted under exactly one reason.
  claim every entry in @counted {
    (entry.reason is not none) == (0 < entry.depth < @reached.size)
  }
  claim every step, lost in @lost {
    every reason: DropReason {
      lost.count(reason) == @counted.count(entry => entry.depth == step and entry.reason == reason)
    }
  }
  claim every step in 1..@reached.size {
    @lost[step].total() == @reached[step - 1] - @reached[step]
  }

  // A group holds exactly those who dropped out there.
  claim every step, members in @stopped_before {
    every visitor: Size {
      members.has(visitor)
        == @counted.any(entry => entry.visitor == visitor and entry.depth == step)
    }
  }
  claim every visitor: Size {
    @dropped_out.has(visitor)
      == @counted.any(entry => entry.visitor == visitor and 0 < entry.depth < @reached.size)
  }
  claim every reason: DropReason {
    every visitor: Size {
      @by_reason[Int(reason)].has(visitor)
        == @counted.any(entry => entry.visitor == visitor and entry.reason == reason)
    }
  }

pub fn Tally.new(steps: Size) -> Tally {
  claim result.reached.size == steps and result.counted.is_empty()

  Tally {
    reached: List.filled(steps, 0),
    lost: List.filled(steps, reasons.nobody),
    stopped_before: List.filled(steps, BitSet()),
    dropped_out: BitSet(),
    by_reason: List.filled(DropReason.all.size, BitSet()),
  }
}

pub fn Tally.add(edit self, visitor: Size, depth: Size, reason: DropReason?) {
  require visitor >= @next_visitor and depth <= @reached.size
  require (reason is not none) == (0 < depth < @reached.size)
  claim @counted == old @counted + [Counted { visitor, depth, reason }]
  claim @next_visitor == visitor + 1 and @reached.size == old @reached.size

  for step in 0..depth { @reached[step] += 1 }
  if depth < @reached.size { @stopped_before[depth].add(visitor) }
  if reason is some(why) {
    @dropped_out.add(visitor)
    @by_reason[Int(why)].add(visitor)
    @lost[depth].add(why)
  }

  @next_visitor = visitor + 1
  @counted = proof_only(@counted + [Counted { visitor, depth, reason }])
}

// The groups that one funnel makes, and the trail that ends with it.
pub data Dropouts {
  dropped_out: Group,
  stopped_before: List<Group>,
  by_reason: List<Group>,
  trail: Trail,
}

pub fn Tally.dropouts(self, take trail: Trail) -> Dropouts {
  claim identical(result.trail, trail)
  claim result.stopped_before.size == @stopped_before.size
  claim every step, members in result.stopped_before {
    every visitor: Size { members.has(visitor) == @stopped_before[step].has(visitor) }
  }

  claim every visitor: Size { result.dropped_out.has(visitor) == @dropped_out.has(visitor) }
  claim result.by_reason.size == @by_reason.size
  claim every reason, members in result.by_reason {
    every visitor: Size { members.has(visitor) == @by_reason[reason].has(visitor) }
  }

  Dropouts {
    dropped_out: Group(copy @dropped_out),
    stopped_before: @stopped_before.map(members => Group(copy members)),
    by_reason: @by_reason.map(members => Group(copy members)),
    trail,
  }
}
