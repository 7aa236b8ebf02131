with Groups = registry.new(), Rooms = new_ledger()

test "a connection keeps room for its largest portion, and gives it all back" {
  var room = Room(ClientId(1), visitors: 5000, portion_size: 20_000)
  room.keep_for_calls([:listing(10), :funnel(4), :listing(none)], finished_funnels: 0)
  expect room.kept() == for_large_buffers + 150 * 5000

  room.keep_for_calls([:listing(10)], finished_funnels: 0)
  expect room.kept() == for_large_buffers + 1024 + 48 * 10

  give_back(room.client)
  expect shared_state.read(Rooms, ledger => ledger.total == 0 and ledger.by_client.is_empty())
}

test "large buffers have room until they shrink, or while finished funnels are large enough" {
  (visitors, finished_funnels, when_quiet) = each(
    (114_687, 1, for_small_buffers),
    (114_688, 1, for_large_buffers),
    (6000, 19, for_small_buffers),
    (6000, 20, for_large_buffers),
  )
  var room = Room(ClientId(1), visitors, portion_size: 20_000)
  room.keep_for_calls([], finished_funnels)
  expect room.grow_buffers() and room.kept() == for_large_buffers

  room.shrink_buffers()
  expect room.kept() == when_quiet
}
