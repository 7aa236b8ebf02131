// Checks the built server on real sockets: as README.md runs it, at its largest sizes and when
// memory is short.
import exec
import json
import net
import settings
import tasks
import server/listener { Connection }

fn with_server<E>(port: net.Port, options: [Text], memory: Int, exercise: fn() fails E) {
  program = Env.get("PROGRAM") else panic("PROGRAM isn't set")
  arguments: List<Text> = [
    "STET_MEMORY={memory}",
    copy Str(program),
    "--listen",
    "127.0.0.1:{port}",
  ]
  command = exec.any_program("env", arguments + options)
  :started(server) = exec.start(command, exec.Start { output: :pipe, error: :inherit })
    else panic("the server didn't start")
  if Exec.stream(server, :output)?.next() is none { panic("the server didn't start") }

  exercise()
  if exec.stop(server, :term, 10s) is not :exited(0) { panic("the server didn't stop cleanly") }
}

fn with_client<E>(port: net.Port, talk: fn(edit Connection) fails E) {
  socket = net.connect("127.0.0.1", port)
  var connection = listener.wrap_outgoing(socket.id(), 5m)
  talk(edit connection)
}

// Returns the next reply that isn't a partial total, which has to be of this type.
fn receive(edit client: Connection, expected: Str) -> json.Doc {
  loop {
    line = client.read_line(1 << 20)
    reply = json.parse(line)
    found = reply.at("type").text()
    if found == expected { return reply }
    if found != "progress" { panic("expected {expected}, but got {line.utf8_lossy()}") }
  }
}

fn funnel(id: Int, steps: Size) -> Text {
  visits = List.filled(steps, `{"event":"visit_site"}`).join(",")
  "\{\"op\":\"funnel\",\"id\":{id},\"steps\":[{visits}]}\n"
}

fn longest_funnel(id: Int) -> Text { funnel(id, 16) }

// This is README.md's example, with every option at its default. The second client closes its
// sending side while its call is still waiting.
fn check_example(port: net.Port) {
  with_client(port, owner => {
    owner.send(
      `{"op":"funnel","id":1,"within_seconds":604800,"unless":["cancel_trial"],"steps":[`
        + `{"event":"start_trial"},{"event":"create_project"},{"event":"invite_teammate"},`
        + `{"event":"pay"}]}`
        + "\n"
    )
    handle = "{receive(edit owner, "accepted").at("dropped_out").text()}"

    socket = net.connect("127.0.0.1", port)
    socket.add(
      "\{\"op\":\"funnel\",\"id\":2,\"group\":\"{handle}\","
        + `"steps":[{"event":"hit_error"},{"event":"contact_support","within_seconds":3600}]}`
        + "\n"
    )
    Net.shutdown(socket)
    var other = listener.wrap_outgoing(socket.id(), 5m)
    _ = receive(edit other, "accepted")

    if receive(edit owner, "progress").at("searched").int() != 20_000 { panic("a wrong portion") }
    expect_done(
      edit owner,
      `{"type":"done","id":1,"searched":1000000,"total":1000000,"steps":[`
        + `{"event":"start_trial","visitors":599634},`
        + `{"event":"create_project","visitors":368817,"median_delay_seconds":1990},`
        + `{"event":"invite_teammate","visitors":187117,"median_delay_seconds":32500},`
        + `{"event":"pay","visitors":72462,"median_delay_seconds":198000}]}`,
    )
    expect_done(
      edit other,
      `{"type":"done","id":2,"searched":527172,"total":527172,"steps":[`
        + `{"event":"hit_error","visitors":136809},`
        + `{"event":"contact_support","visitors":4700,"median_delay_seconds":1950}]}`,
    )
  })
}

fn expect_done(edit client: Connection, expected: Str) {
  found = "{receive(edit client, "done").root().json()}"
  if found != expected { panic("expected {expected}, but got {found}") }
}

// Another connection lists the dropouts, and asks before they're known.
fn check_largest_funnel(port: net.Port) {
  with_client(port, owner => with_client(port, other => {
    owner.send(longest_funnel(1))
    handle = "{receive(edit owner, "accepted").at("dropped_out").text()}"
    other.send("\{\"op\":\"members\",\"id\":1,\"group\":\"{handle}\"}\n")
    _ = receive(edit other, "accepted")

    done = receive(edit owner, "done")
    entered = done.at("steps").item(0).at("visitors").int()
    completed = done.at("steps").item(15).at("visitors").int()
    if entered != 10_000_000 { panic("everyone visits the site") }

    var listed = 0
    loop {
      portion = receive(edit other, "members")
      listed += portion.at("visitors").decode<List<Int>>().size
      if not portion.at("more").bool() { break }
    }

    if listed != entered - completed { panic("the group and the totals disagree") }
  }))
}

// Each client closes its sending side at once, as one at the end of a pipe does.
fn check_many_clients(port: net.Port) {
  answers = tasks.map_index(100, _ => {
    socket = net.connect("127.0.0.1", port)
    socket.add(longest_funnel(1))
    Net.shutdown(socket)

    var client = listener.wrap_outgoing(socket.id(), 5m)
    _ = receive(edit client, "accepted")
    "{receive(edit client, "done").root().json()}"
  })

  if answers.any(answer => answer != answers[0]) { panic("clients got different answers") }
}

// In a burst, each call is either refused at once or answered in full.
fn check_short_of_memory(port: net.Port) {
  with_client(port, client => {
    client.send(List.filled_by(64, longest_funnel).join(""))

    var done = 0, refused = 0
    while done + refused < 64 {
      line = client.read_line(1 << 20)
      if line.contains(`"type":"done"`) { done += 1 }
      if line.contains(`"code":"server_full"`) { refused += 1 }
    }

    if done == 0 or refused == 0 { panic("{done} were answered, and {refused} refused") }
  })
}

// Reads a call's replies to their end. It has to be answered in full, or else refused at once for
// lack of memory.
fn is_answered(edit client: Connection) -> Bool {
  first = client.read_line(1 << 20)
  if first.starts_with(`{"type":"refused","id":1,"code":"server_full"`) { return false }
  if not first.starts_with(`{"type":"accepted"`) { panic("it got {first.utf8_lossy()}") }

  loop {
    line = client.read_line(1 << 20) catch _ { panic("an accepted call was cut off") }
    if line.starts_with(`{"type":"done"`) or line.ends_with(`"more":false}`) { return true }
    if not (line.starts_with(`{"type":"progress"`) or line.ends_with(`"more":true}`)) {
      panic("an accepted call ended with {line.utf8_lossy()}")
    }
  }
}

// Each client sends the request, closes its sending side, and waits before it reads. Returns how
// many were answered.
fn burst(port: net.Port, clients: Size, request: Str, delay: Duration = 0s) -> Size {
  outcomes = tasks.map_index(clients, _ => {
    socket = net.connect("127.0.0.1", port)
    socket.add(request)
    Net.shutdown(socket)
    _ = tasks.sleep(delay)

    var client = listener.wrap_outgoing(socket.id(), 5m)
    is_answered(edit client)
  })

  outcomes.count(answered => answered)
}

// Finishes a funnel, and returns a request to list most of the visitors, or none if it's refused.
fn prepare_listing(edit owner: Connection) -> Text? {
  owner.send(`{"op":"funnel","id":1,"steps":[{"event":"pay"}]}` + "\n")
  reply = json.parse(owner.read_line(1 << 20))
  if reply.at("code").opt_text() == "server_full" { return none }
  handle = "{reply.at("stopped_before").item(0).text()}"
  _ = receive(edit owner, "done")
  "\{\"op\":\"members\",\"id\":1,\"group\":\"{handle}\"}\n"
}

type Call = funnel(steps: Size) | listing

// This many clients all make this call at once.
data Load { visitors: Int, portion: Int, clients: Size, call: Call }

// Returns how many of the clients are answered by a server with this much memory.
fn run_load(port: net.Port, load: Load, megabytes: Int) -> Size {
  var answered: Size = 0
  options: List<Text> = ["--visitors", "{load.visitors}", "--portion", "{load.portion}"]
  with_server(port, options, memory: megabytes << 20, () => match load.call {
    :funnel(steps) => answered = burst(port, load.clients, funnel(1, steps))
    :listing => with_client(port, owner => {
      // The server has to hold a portion for each client that isn't reading yet.
      if prepare_listing(edit owner) is some(request) {
        answered = burst(port, load.clients, request, delay: 1s)
      }
    })
  })

  answered
}

// Whatever room the server thinks that it needs, it's tightest at the least memory that it accepts
// a call with. So this looks for that, and knows nothing of how the room is worked out.
fn check_at_least_memory(port: net.Port, load: Load) {
  var megabytes = 16
  while run_load(port, load, megabytes) == 0 {
    megabytes += megabytes / 16
    if megabytes > 128 { panic("{load} was refused with plenty of memory") }
  }
}

// However short memory is, a call that's accepted is answered in full.
fn check_accepted_calls_finish(port: net.Port) {
  for portion in [20_000, 100_000] {
    for call in [Call.funnel(1), :funnel(16), :listing] {
      crowd = Load {
        visitors: if call is :listing { 1_000_000 } else { 100_000 },
        portion,
        clients: 100,
        call,
      }

      check_at_least_memory(port, crowd)
      if run_load(port, crowd, 64) < 2 { panic("{crowd} was refused with memory to spare") }
    }
  }

  // A group's list of bits has just doubled at 2.1 million visitors.
  for (visitors, steps) in [(2_100_000, 1), (2_100_000, 4), (2_100_000, 16), (10_000_000, 16)] {
    check_at_least_memory(port, Load {
      visitors,
      portion: 20_000,
      clients: 1,
      call: :funnel(steps),
    })
  }
}

fn main() {
  port = settings.port("PORT") else panic("PORT isn't set")
  with_server(port, [], memory: 256 << 20, () => check_example(port))
  with_server(port, ["--visitors", "10000000"], memory: 256 << 20, () => check_largest_funnel(port))
  with_server(port, ["--visitors", "30000"], memory: 2 << 30, () => check_many_clients(port))
  with_server(port, ["--visitors", "300000"], memory: 64 << 20, () => check_short_of_memory(port))
  check_accepted_calls_finish(port)
}
