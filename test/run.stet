// Checks the built server on real sockets, as README.md runs it and at its largest sizes.
import exec
import net
import settings
import tasks
import server/listener { Connection }
import ./support/server { longest_funnel, receive, server_command, with_client, with_server }

// This is README.md's example, with every option at its default. The second client closes its
// sending side while its call is still waiting.
fn check_example(port: net.Port) {
  with_client(port, owner => {
    owner.send(
      `{"op":"funnel","id":1,"within_seconds":604800,"unless":["cancel_trial"],"steps":[`
        + `{"event":"start_trial"},{"event":"create_project"},{"event":"invite_teammate"},`
        + `{"event":"pay"}]}`
        + "\n"
    )
    handle = "{receive(edit owner, "accepted").at("dropped_out").text()}"

    socket = net.connect("127.0.0.1", port)
    socket.add(
      "\{\"op\":\"funnel\",\"id\":2,\"group\":\"{handle}\","
        + `"steps":[{"event":"hit_error"},{"event":"contact_support","within_seconds":3600}]}`
        + "\n"
    )
    Net.shutdown(socket)
    var other = listener.wrap_outgoing(socket.id(), 5m)
    _ = receive(edit other, "accepted")

    if receive(edit owner, "progress").at("searched").int() != 20_000 { panic("a wrong portion") }
    expect_done(
      edit owner,
      `{"type":"done","id":1,"searched":1000000,"total":1000000,"steps":[`
        + `{"event":"start_trial","visitors":599634},`
        + `{"event":"create_project","visitors":368817,"median_delay_seconds":1990,`
        + `"lost":{"late":24838,"disqualified":40452,"skipped":4880,"stalled":160647}},`
        + `{"event":"invite_teammate","visitors":187117,"median_delay_seconds":32500,`
        + `"lost":{"late":21306,"disqualified":22478,"skipped":18132,"stalled":119784}},`
        + `{"event":"pay","visitors":72462,"median_delay_seconds":198000,`
        + `"lost":{"late":24896,"disqualified":9096,"skipped":0,"stalled":80663}}]}`,
    )
    expect_done(
      edit other,
      `{"type":"done","id":2,"searched":527172,"total":527172,"steps":[`
        + `{"event":"hit_error","visitors":136809},`
        + `{"event":"contact_support","visitors":4700,"median_delay_seconds":1950,`
        + `"lost":{"late":27265,"disqualified":0,"skipped":0,"stalled":104844}}]}`,
    )
  })
}

fn expect_done(edit client: Connection, expected: Str) {
  found = "{receive(edit client, "done").root().json()}"
  if found != expected { panic("expected {expected}, but got {found}") }
}

// Another connection lists the dropouts, and asks before they're known.
fn check_largest_funnel(port: net.Port) {
  with_client(port, owner => with_client(port, other => {
    owner.send(longest_funnel(1))
    handle = "{receive(edit owner, "accepted").at("dropped_out").text()}"
    other.send("\{\"op\":\"members\",\"id\":1,\"group\":\"{handle}\"}\n")
    _ = receive(edit other, "accepted")

    done = receive(edit owner, "done")
    entered = done.at("steps").item(0).at("visitors").int()
    completed = done.at("steps").item(15).at("visitors").int()
    if entered != 10_000_000 { panic("everyone visits the site") }

    var listed = 0
    loop {
      portion = receive(edit other, "members")
      listed += portion.at("visitors").decode<List<Int>>().size
      if not portion.at("more").bool() { break }
    }

    if listed != entered - completed { panic("the group and the totals disagree") }
  }))
}

// Each client closes its sending side at once, as one at the end of a pipe does.
fn check_many_clients(port: net.Port) {
  answers = tasks.map_index(100, _ => {
    socket = net.connect("127.0.0.1", port)
    socket.add(longest_funnel(1))
    Net.shutdown(socket)

    var client = listener.wrap_outgoing(socket.id(), 5m)
    _ = receive(edit client, "accepted")
    "{receive(edit client, "done").root().json()}"
  })

  if answers.any(answer => answer != answers[0]) { panic("clients got different answers") }
}

fn check_port_taken(port: net.Port) {
  second = exec.run(server_command(port, [], memory: 64 << 20), timeout: 30s)
  if second.status is not :exited(1) { panic("a second server on the port didn't exit with 1") }
}

fn main() {
  port = settings.port("PORT") else panic("PORT isn't set")
  with_server(port, [], memory: 256 << 20, () => check_example(port))
  with_server(port, [], memory: 64 << 20, () => check_port_taken(port))
  with_server(port, ["--visitors", "10000000"], memory: 256 << 20, () => check_largest_funnel(port))
  with_server(port, ["--visitors", "30000"], memory: 2 << 30, () => check_many_clients(port))
}
