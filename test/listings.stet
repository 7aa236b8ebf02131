// Checks the built server when many listings are read late.
import net
import settings
import tasks
import server/listener { Connection }
import ./support/client {
  client_on, connect, count_listed, expect_counts, receive, receive_accepted, with_client,
}
import ./support/requests { members, pay_funnel, trial_counts, trial_funnel, with_id }
import ./support/server { with_server }

// The clients ask one after another, and each reads only its first reply until all have asked.
// Returns how many got all their members. The rest have to be turned away at once.
fn list_late(port: net.Port, clients: Size, gap: Duration, request: Str, expected: Int) -> Size {
  var sockets = List<net.Conn>(), accepted = List<Connection>()
  for _ in 0..clients {
    socket = connect(port)
    socket.add(request)
    var client = client_on(socket)
    if receive_accepted(edit client) is not none { accepted.push(client) }
    sockets.push(socket)
    _ = tasks.sleep(gap)
  }

  for edit client in accepted {
    listed = count_listed(edit client) catch _ { panic("an accepted listing was cut off") }
    if listed != expected { panic("expected {expected} members, but got {listed}") }
  }

  accepted.size
}

// The late dropouts fit in one portion. The owner may have a second funnel running meanwhile.
fn check_late_dropouts(port: net.Port, has_second_funnel: Bool) {
  options: List<Text> = [
    "--portion",
    "100000",
    "--pause",
    if has_second_funnel { "500ms" } else { "0s" },
  ]
  with_server(port, options, memory: 64 << 20, () => with_client(port, owner => {
    owner.send(trial_funnel)
    handle = "{receive(edit owner, "accepted").at("dropped_out").text()}"
    expect_counts(edit owner, trial_counts)
    if has_second_funnel {
      owner.send(with_id(trial_funnel, 2))
      _ = receive(edit owner, "accepted")
    }

    answered = list_late(port, 60, 50ms, members(handle, `,"reason":"late"`), 71_040)
    if answered < 2 { panic("only {answered} were answered") }
    if has_second_funnel { expect_counts(edit owner, trial_counts) }
  }))
}

data Load { megabytes: Int, portion: Int, clients: Size, gap: Duration, limit: Int }

// Lists those who never paid, and returns how many clients were answered.
fn list_unpaid(port: net.Port, load: Load) -> Size {
  var answered: Size = 0
  with_server(port, ["--portion", "{load.portion}"], memory: load.megabytes << 20, () => {
    with_client(port, owner => {
      owner.send(pay_funnel)
      handle = "{receive(edit owner, "accepted").at("stopped_before").item(0).text()}"
      _ = receive(edit owner, "done")
      request = members(handle, ",\"limit\":{load.limit}")
      answered = list_late(port, load.clients, load.gap, request, load.limit)
    })
  })

  answered
}

// Far more clients ask for long listings than there's room for, and no accepted call is cut off.
fn check_too_many_late_readers(port: net.Port) {
  for has_second_funnel in [false, true] { check_late_dropouts(port, has_second_funnel) }
  for load in [
    Load { megabytes: 64, portion: 20_000, clients: 300, gap: 20ms, limit: 80_000 },
    Load { megabytes: 256, portion: 100_000, clients: 200, gap: 20ms, limit: 100_000 },
  ] {
    if list_unpaid(port, load) < 2 { panic("{load} was refused with memory to spare") }
  }
}

// Whichever portion a late reader leaves the server holding, and however large it is, there's room
// for it. The system's buffers take the first few hundred KB.
fn check_every_portion(port: net.Port) {
  for (portion, limits) in [
    (100_000, [50_000, 100_000, 100_001]),
    (30_000, [30_000, 60_000, 90_000]),
    (10_000, [40_000, 60_000, 80_000]),
  ] {
    for limit in limits {
      load = Load { megabytes: 32, portion, clients: 100, gap: 5ms, limit }
      if list_unpaid(port, load) < 2 { panic("{load} was refused with memory to spare") }
    }
  }
}

// Short listings take little room, however large a portion may be.
fn check_listings_that_fit(port: net.Port) {
  for (clients, limit) in [(Size(200), 5), (20, 40_000), (8, 100_000)] {
    load = Load { megabytes: 64, portion: 100_000, clients, gap: 0s, limit }
    if list_unpaid(port, load) < clients { panic("{load} was refused with memory to spare") }
  }
}

fn main() {
  port = settings.port("PORT") else panic("PORT isn't set")
  check_every_portion(port)
  check_listings_that_fit(port)
  check_too_many_late_readers(port)
}
