// Checks the built server when memory is short.
import net
import settings
import tasks
import server/listener { Connection }
import ./support/client { client_on, receive, receive_accepted, send_and_close, with_client }
import ./support/requests {
  after_drop, from_second, funnel, longest_funnel, members, pay_funnel, trial_funnel,
}
import ./support/server { with_server }

// In a burst, each call is either refused at once or answered in full.
fn check_short_of_memory(port: net.Port) {
  with_client(port, client => {
    client.send(List.filled_by(64, longest_funnel).join(""))

    var done = 0, refused = 0
    while done + refused < 64 {
      line = client.read_line(1 << 20)
      if line.contains(`"type":"done"`) { done += 1 }
      if line.contains(`"code":"server_full"`) { refused += 1 }
    }

    if done == 0 or refused == 0 { panic("{done} were answered, and {refused} refused") }
  })
}

// Reads a call's replies to their end. It has to be answered in full, or else turned away at once
// for lack of memory.
fn is_answered(edit client: Connection) -> Bool {
  if receive_accepted(edit client) is none { return false }

  loop {
    line = client.read_line(1 << 20) catch _ { panic("an accepted call was cut off") }
    if line.starts_with(`{"type":"done"`) or line.ends_with(`"more":false}`) { return true }
    if not (line.starts_with(`{"type":"progress"`) or line.ends_with(`"more":true}`)) {
      panic("an accepted call ended with {line.utf8_lossy()}")
    }
  }
}

// Each client sends the request, closes its sending side, and waits before it reads. Returns how
// many were answered.
fn burst(port: net.Port, clients: Size, request: Str, delay: Duration = 0s) -> Size {
  outcomes = tasks.map_index(clients, _ => {
    socket = send_and_close(port, request)
    _ = tasks.sleep(delay)

    var client = client_on(socket)
    is_answered(edit client)
  })

  outcomes.count(answered => answered)
}

// Finishes a funnel, and returns a request to list most of the visitors, or none if it's refused.
fn prepare_listing(edit owner: Connection) -> Text? {
  owner.send(pay_funnel)
  accepted = try receive_accepted(edit owner)
  _ = receive(edit owner, "done")
  members(accepted.at("stopped_before").item(0).text())
}

// Finishes a funnel, and returns a request to go on from its dropouts, or none if it's refused.
fn prepare_follow_up(edit owner: Connection) -> Text? {
  owner.send(trial_funnel)
  accepted = try receive_accepted(edit owner)
  _ = receive(edit owner, "done")
  after_drop(longest_funnel(1), accepted.at("dropped_out").text(), `,"reason":"stalled"`)
}

type Call = funnel(steps: Size) | trial | dated | follow_up | listing

// This many clients all make this call at once.
data Load { visitors: Int, portion: Int, clients: Size, call: Call }

// Returns how many of the clients are answered by a server with this much memory.
fn run_load(port: net.Port, load: Load, megabytes: Int) -> Size {
  var answered: Size = 0
  options: List<Text> = ["--visitors", "{load.visitors}", "--portion", "{load.portion}"]
  with_server(port, options, memory: megabytes << 20, () => match load.call {
    :funnel(steps) => answered = burst(port, load.clients, funnel(1, steps))
    :trial => answered = burst(port, load.clients, trial_funnel)
    :dated => answered = burst(port, load.clients, from_second(funnel(1, 1), 0))
    :follow_up => with_client(port, owner => {
      if prepare_follow_up(edit owner) is some(request) {
        answered = burst(port, load.clients, request)
      }
    })
    :listing => with_client(port, owner => {
      // The server has to hold a portion for each client that isn't reading yet.
      if prepare_listing(edit owner) is some(request) {
        answered = burst(port, load.clients, request, delay: 1s)
      }
    })
  })

  answered
}

// Whatever room the server thinks that it needs, it's tightest at the least memory that it accepts
// a call with. So this looks for that, and knows nothing of how the room is worked out.
fn check_at_least_memory(port: net.Port, load: Load) {
  var megabytes = 16
  while run_load(port, load, megabytes) == 0 {
    megabytes += megabytes / 16
    if megabytes > 128 { panic("{load} was refused with plenty of memory") }
  }
}

// However short memory is, a call that's accepted is answered in full.
fn check_accepted_calls_finish(port: net.Port) {
  for portion in [20_000, 100_000] {
    for call in [Call.funnel(1), :funnel(16), :listing] {
      crowd = Load {
        visitors: if call is :listing { 1_000_000 } else { 100_000 },
        portion,
        clients: 100,
        call,
      }

      check_at_least_memory(port, crowd)
      if run_load(port, crowd, 64) < 2 { panic("{crowd} was refused with memory to spare") }
    }
  }

  // A group's list of bits has just doubled at 2.1 million visitors.
  for (visitors, steps) in [(2_100_000, 1), (2_100_000, 4), (2_100_000, 16), (10_000_000, 16)] {
    check_at_least_memory(port, Load {
      visitors,
      portion: 20_000,
      clients: 1,
      call: :funnel(steps),
    })
  }

  // These fill a group for each reason, and use one.
  for (visitors, call) in [(2_100_000, Call.trial), (100_000, :follow_up)] {
    check_at_least_memory(port, Load { visitors, portion: 20_000, clients: 10, call })
  }

  // This one's first step counts delays too, which spread over months.
  check_at_least_memory(port, Load {
    visitors: 100_000,
    portion: 20_000,
    clients: 100,
    call: :dated,
  })
}

fn main() {
  port = settings.port("PORT") else panic("PORT isn't set")
  with_server(port, ["--visitors", "300000"], memory: 64 << 20, () => check_short_of_memory(port))
  check_accepted_calls_finish(port)
}
