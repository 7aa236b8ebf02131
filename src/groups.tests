test "a scan gives each member once, in order" (members: List<u8>) {
  size = each(1, 3, 500)
  numbers = members.map(member => Size(member))
  var scan = Scan(Group(BitSet.of(numbers))), seen = List<Size>()
  while not scan.is_finished() { seen.append(scan.take_portion(size)) }

  expect seen == Set.of(numbers).keys().sorted()
  expect scan.taken == seen.size and scan.group.size == seen.size
}

test "everyone is each number below the count" {
  count = each(0, 1, 64, 65)
  var scan = Scan(Group.everyone(count))
  expect scan.take_portion(100) == List.filled_by(count, visitor => Size(visitor))
}

test "a narrowed group has exactly those who are in both" (first: List<u8>, second: List<u8>) {
  narrowed = Group(BitSet.of(first.map(member => Size(member))))
    .narrow(Group(BitSet.of(second.map(member => Size(member)))))
  both = List
    .filled_by(256, visitor => Size(visitor))
    .filter(visitor => first.has(u8(visitor)) and second.has(u8(visitor)))

  var scan = Scan(narrowed)
  expect scan.take_portion(both.size) == both and scan.is_finished()
  expect narrowed.size == both.size
}
