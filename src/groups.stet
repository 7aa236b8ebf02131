// Sets of visitors, and going through one in portions.
import bitset { BitSet }

// A full membership. It never changes, and its copies share their memory.
pub type Group {
  members: Frozen<BitSet>,
  narrowed_to: Frozen<BitSet>? = none,  // Only those who are in both sets count.
  pub readonly size: Size,
}

pub fn Group.new(take members: BitSet) -> Group {
  size = members.count()
  Group { members: Frozen.of(members), size }
}

pub fn Group.everyone(visitors: Size) -> Group {
  claim every visitor: Size { result.has(visitor) == (visitor < visitors) }

  Group(BitSet().complement(visitors))
}

// Returns those who are in both groups. It shares their memory, so a call needs no room for it.
pub fn Group.narrow(self, other: Group) -> Group {
  require @narrowed_to is none and other.narrowed_to is none
  claim every visitor: Size {
    result.has(visitor) == (@has(visitor) and other.has(visitor))
  }

  size = @members.value.count_shared(other.members.value)
  Group { members: @members, narrowed_to: other.members, size }
}

pub fn Group.has(self, visitor: Int) -> Bool {
  @members.value.has(visitor) and (@narrowed_to?.value.has(visitor) else true)
}

// Returns the first member whose number is at least `from`.
fn Group.first_from(self, from: Int) -> Size? {
  claim if result is some(member) { member >= from and @has(member) }
  claim every visitor: Size {
    if visitor >= from and @has(visitor) { result is some(member) and member <= visitor }
  }

  var candidate = try @members.value.first_from(from)
  allowed = @narrowed_to else return candidate
  while not allowed.value.has(candidate) {
    invariant every visitor: Size { not (from <= visitor < candidate and @has(visitor)) }

    candidate = try @members.value.first_from(try allowed.value.first_from(candidate))
  }

  candidate
}

// A pass through a group. It has given out `taken` members, which are those below `next`.
pub type Scan { pub readonly group: Group, pub readonly next: Int = 0, pub readonly taken: Int = 0 }

pub fn Scan.new(take group: Group) -> Scan { Scan { group } }

// Returns the next `size` members, or all that are left.
pub fn Scan.take_portion(edit self, size: Size) -> List<Size> {
  // No member is skipped or given twice, and nobody else is given.
  claim every visitor: Size {
    result.has(visitor) == (@group.has(visitor) and old @next <= visitor < @next)
  }

  claim every at in 1..result.size { result[at - 1] < result[at] }
  claim @next >= old @next and identical(@group, old @group)
  claim @taken == old @taken + result.size
  claim result.size == size or (result.size < size and @is_finished())

  var portion = List<Size>()
  while portion.size < size {
    member = @group.first_from(@next) else break
    portion.push(member)
    @next = member + 1
  }

  @taken += portion.size
  portion
}

pub fn Scan.is_finished(self) -> Bool {
  claim result == every visitor: Size { visitor < @next or not @group.has(visitor) }

  @group.first_from(@next) is none
}
