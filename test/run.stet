// Checks the built server on real sockets: as README.md runs it, at its largest sizes and when
// memory is short.
import exec
import json
import net
import settings
import tasks
import server/listener { Connection }

fn with_server<E>(port: net.Port, options: [Text], memory: Int, exercise: fn() fails E) {
  program = Env.get("PROGRAM") else panic("PROGRAM isn't set")
  arguments: List<Text> = [
    "STET_MEMORY={memory}",
    copy Str(program),
    "--listen",
    "127.0.0.1:{port}",
  ]
  command = exec.any_program("env", arguments + options)
  :started(server) = exec.start(command, exec.Start { output: :pipe, error: :inherit })
    else panic("the server didn't start")
  if Exec.stream(server, :output)?.next() is none { panic("the server didn't start") }

  exercise()
  if exec.stop(server, :term, 10s) is not :exited(0) { panic("the server didn't stop cleanly") }
}

fn with_client<E>(port: net.Port, talk: fn(edit Connection) fails E) {
  socket = net.connect("127.0.0.1", port)
  var connection = listener.wrap_outgoing(socket.id(), 5m)
  talk(edit connection)
}

// Returns the next reply that isn't a partial total, which has to be of this type.
fn receive(edit client: Connection, expected: Str) -> json.Doc {
  loop {
    line = client.read_line(1 << 20)
    reply = json.parse(line)
    found = reply.at("type").text()
    if found == expected { return reply }
    if found != "progress" { panic("expected {expected}, but got {line.utf8_lossy()}") }
  }
}

fn longest_funnel(id: Int) -> Text {
  steps = List.filled(16, `{"event":"visit_site"}`).join(",")
  "\{\"op\":\"funnel\",\"id\":{id},\"steps\":[{steps}]}\n"
}

// This is README.md's example, with every option at its default. The second client closes its
// sending side while its call is still waiting.
fn check_example(port: net.Port) {
  with_client(port, owner => {
    owner.send(
      `{"op":"funnel","id":1,"within_seconds":604800,"unless":["cancel_trial"],"steps":[`
        + `{"event":"start_trial"},{"event":"create_project"},{"event":"invite_teammate"},`
        + `{"event":"pay"}]}`
        + "\n"
    )
    handle = "{receive(edit owner, "accepted").at("dropped_out").text()}"

    socket = net.connect("127.0.0.1", port)
    socket.add(
      "\{\"op\":\"funnel\",\"id\":2,\"group\":\"{handle}\","
        + `"steps":[{"event":"hit_error"},{"event":"contact_support","within_seconds":3600}]}`
        + "\n"
    )
    Net.shutdown(socket)
    var other = listener.wrap_outgoing(socket.id(), 5m)
    _ = receive(edit other, "accepted")

    if receive(edit owner, "progress").at("searched").int() != 20_000 { panic("a wrong portion") }
    expect_done(
      edit owner,
      `{"type":"done","id":1,"searched":1000000,"total":1000000,"steps":[`
        + `{"event":"start_trial","visitors":599634},`
        + `{"event":"create_project","visitors":368817,"median_delay_seconds":1990},`
        + `{"event":"invite_teammate","visitors":187117,"median_delay_seconds":32500},`
        + `{"event":"pay","visitors":72462,"median_delay_seconds":198000}]}`,
    )
    expect_done(
      edit other,
      `{"type":"done","id":2,"searched":527172,"total":527172,"steps":[`
        + `{"event":"hit_error","visitors":136809},`
        + `{"event":"contact_support","visitors":4700,"median_delay_seconds":1950}]}`,
    )
  })
}

fn expect_done(edit client: Connection, expected: Str) {
  found = "{receive(edit client, "done").root().json()}"
  if found != expected { panic("expected {expected}, but got {found}") }
}

// Another connection lists the dropouts, and asks before they're known.
fn check_largest_funnel(port: net.Port) {
  with_client(port, owner => with_client(port, other => {
    owner.send(longest_funnel(1))
    handle = "{receive(edit owner, "accepted").at("dropped_out").text()}"
    other.send("\{\"op\":\"members\",\"id\":1,\"group\":\"{handle}\"}\n")
    _ = receive(edit other, "accepted")

    done = receive(edit owner, "done")
    entered = done.at("steps").item(0).at("visitors").int()
    completed = done.at("steps").item(15).at("visitors").int()
    if entered != 10_000_000 { panic("everyone visits the site") }

    var listed = 0
    loop {
      portion = receive(edit other, "members")
      listed += portion.at("visitors").decode<List<Int>>().size
      if not portion.at("more").bool() { break }
    }

    if listed != entered - completed { panic("the group and the totals disagree") }
  }))
}

// Each client closes its sending side at once, as one at the end of a pipe does.
fn check_many_clients(port: net.Port) {
  answers = tasks.map_index(100, _ => {
    socket = net.connect("127.0.0.1", port)
    socket.add(longest_funnel(1))
    Net.shutdown(socket)

    var client = listener.wrap_outgoing(socket.id(), 5m)
    _ = receive(edit client, "accepted")
    "{receive(edit client, "done").root().json()}"
  })

  if answers.any(answer => answer != answers[0]) { panic("clients got different answers") }
}

// In a burst, each call is either refused at once or answered in full.
fn check_short_of_memory(port: net.Port) {
  with_client(port, client => {
    client.send(List.filled_by(64, longest_funnel).join(""))

    var done = 0, refused = 0
    while done + refused < 64 {
      line = client.read_line(1 << 20)
      if line.contains(`"type":"done"`) { done += 1 }
      if line.contains(`"code":"server_full"`) { refused += 1 }
    }

    if done == 0 or refused == 0 { panic("{done} were answered, and {refused} refused") }
  })
}

fn main() {
  port = settings.port("PORT") else panic("PORT isn't set")
  with_server(port, [], memory: 256 << 20, () => check_example(port))
  with_server(port, ["--visitors", "10000000"], memory: 256 << 20, () => check_largest_funnel(port))
  with_server(port, ["--visitors", "30000"], memory: 2 << 30, () => check_many_clients(port))
  with_server(port, ["--visitors", "300000"], memory: 64 << 20, () => check_short_of_memory(port))
}
