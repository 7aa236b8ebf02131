test "a scan gives each member once, in order" (members: List<u8>) {
  size = each(1, 3, 500)
  numbers = members.map(member => Size(member))
  var scan = Scan(Group(BitSet.of(numbers))), seen = List<Size>()
  while not scan.is_finished() { seen.append(scan.take_portion(size)) }

  expect seen == Set.of(numbers).keys().sorted()
  expect scan.taken == seen.size and scan.group.size == seen.size
}

test "everyone is each number below the count" {
  count = each(0, 1, 64, 65)
  var scan = Scan(Group.everyone(count))
  expect scan.take_portion(100) == List.filled_by(count, visitor => Size(visitor))
}
