fn median_of(all: [Seconds]) -> Seconds? {
  var delays = Delays()
  for delay in all { delays.add(delay) }
  delays.median()
}

expect median_of([]) is none
expect median_of([0]) == 0
expect median_of([999, 5_000_000, 3]) == 999
expect median_of([40, 10, 30, 20]) == 20
expect median_of([1009]) == 1000
expect median_of([604_800]) == 604_000

test "the median is the middle delay, with all but three digits zeroed" (all: List<Seconds>) {
  if all.is_empty() { return }
  middle = "{all.sorted()[(all.size - 1) / 2]}"
  expect median_of(all) == middle.first_bytes(3).pad_end(middle.size, '0').to_int()
}
