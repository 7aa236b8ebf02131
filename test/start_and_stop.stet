// Checks how the built server refuses to start, and what its clients hear when it's stopped.
import exec
import net
import settings
import server/listener { Connection }
import ./support/client { client_on, connect, read_to_end, receive, send_and_close }
import ./support/requests { members, trial_funnel }
import ./support/server { server_command, with_server }

fn expect_bad_option(command: exec.Command, option: Str) {
  run = exec.run(command, timeout: 30s)
  if run.status is not :exited(2) { panic("a bad {option} didn't exit with 2") }
  if not run.error.contains(option) { panic("the error didn't name {option}") }
  if not run.unchecked_output.is_empty() { panic("a bad {option} printed some output") }
}

fn check_bad_options(port: net.Port) {
  for (option, value) in [("--visitors", "10000001"), ("--portion", "0"), ("--portion", "100001")] {
    expect_bad_option(server_command(port, [option, value], memory: 64 << 20), option)
  }

  program = Env.get("PROGRAM") else panic("PROGRAM isn't set")
  expect_bad_option(exec.any_program(program, ["--visitors", "6000"]), "--listen")
}

fn check_port_taken(port: net.Port) {
  second = exec.run(server_command(port, [], memory: 64 << 20), timeout: 30s)
  if second.status is not :exited(1) { panic("a second server on the port didn't exit with 1") }
}

// Returns the rest of a connection's replies, apart from partial totals.
fn last_replies(edit client: Connection) -> List<Text> {
  read_to_end(edit client).filter(line => not line.starts_with(`{"type":"progress"`))
}

// The server is stopped in mid-search, while a client that has closed its sending side is waiting
// for the search's group.
fn check_shutdown(port: net.Port) {
  var sockets = List<net.Conn>(), clients = List<Connection>()
  options: List<Text> = ["--visitors", "6000", "--portion", "1000", "--pause", "1s"]
  with_server(port, options, memory: 256 << 20, () => {
    sockets.push(connect(port))
    clients.push(client_on(sockets[0]))
    clients[0].send(trial_funnel)
    handle = "{receive(edit clients[0], "accepted").at("dropped_out").text()}"

    sockets.push(send_and_close(port, members(handle)))
    clients.push(client_on(sockets[1]))
    _ = receive(edit clients[1], "accepted")
  })

  goodbye = `{"type":"goodbye","code":"shutting_down"`
  failed = `{"type":"failed","id":1,"code":"group_canceled"`
  to_owner = last_replies(edit clients[0])
  if not (to_owner is [only] and only.starts_with(goodbye)) { panic("the owner got {to_owner}") }

  // The owner's connection may end first, which cancels the group.
  to_waiter = last_replies(edit clients[1])
  if to_waiter.is_empty()
      or not to_waiter.all(reply => reply.starts_with(goodbye) or reply.starts_with(failed)) {
    panic("the waiting client got {to_waiter}")
  }
}

fn main() {
  port = settings.port("PORT") else panic("PORT isn't set")
  check_bad_options(port)
  with_server(port, [], memory: 64 << 20, () => check_port_taken(port))
  check_shutdown(port)
}
