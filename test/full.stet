// Checks who's let in when the built server is full, and when it isn't.
import net
import settings
import tasks
import server/listener { Connection }
import ./support/client {
  client_on, connect, expect_counts, is_full_goodbye, receive, receive_accepted, with_client,
}
import ./support/crowd { gather, gets_history }
import ./support/requests { history, trial_counts, trial_funnel, with_id }
import ./support/server { with_server }

// Finishes funnels until one is refused, and returns how many were answered.
fn fill_with_groups(edit owner: Connection) -> Int {
  var answered = 0
  loop {
    id = answered + 1
    owner.send(with_id(trial_funnel, id))
    if receive_accepted(edit owner, id) is none { return answered }
    expect_counts(edit owner, trial_counts)
    answered += 1
  }
}

fn check_newcomers_when_full(port: net.Port) {
  with_server(port, [], memory: 64 << 20, () => with_client(port, owner => {
    answered = fill_with_groups(edit owner)
    if answered < 20 { panic("only {answered} funnels were answered") }

    _newcomers = gather(port, :asks_once, 1040)
    owner.send(history(0))
    _ = receive(edit owner, "history")

    // Nor does it lose its groups by sending a lot at once.
    owner.send(history(0).repeat(200))
    for _ in 0..200 { _ = receive(edit owner, "history") }
  }))
}

// Connections are opened and kept until one is told that there's no room for it.
fn check_full_listener(port: net.Port) {
  var sockets = List<net.Conn>()
  while sockets.size < 900 {
    socket = connect(port)
    socket.add(history(0))
    var client = client_on(socket)
    line = client.read_line(1 << 20)
    if sockets.size >= 100 and is_full_goodbye(line) { return }
    if not line.starts_with(`{"type":"history"`) { panic("it got {line.utf8_lossy()}") }
    sockets.push(socket)
  }

  panic("the listener never filled")
}

fn check_many_funnels_fit(port: net.Port) {
  with_server(port, ["--visitors", "100000"], memory: 2 << 30, () => tasks.each_index(300, _ => {
    with_client(port, client => {
      client.send(trial_funnel)
      _ = receive(edit client, "accepted")
      _ = receive(edit client, "done")
    })
  }))
}

// An idle crowd leaves room for a funnel. One that has sent a lot gives that room back once it's
// quiet, even if it stays connected.
fn check_crowds_that_fit(port: net.Port) {
  with_server(port, [], memory: 64 << 20, () => with_client(port, client => {
    client.send(history(0))
    _ = receive(edit client, "history")

    sockets = gather(port, :silent, 1600)
    if not sockets.all(socket => gets_history(socket)) { panic("an idle crowd was turned away") }
    for socket in sockets[..100] {
      var other = client_on(socket)
      other.send(history(0).repeat(200))
      for _ in 0..200 { _ = receive(edit other, "history") }
    }

    _ = tasks.sleep(4s)
    client.send(trial_funnel)
    _ = receive(edit client, "accepted")
    expect_counts(edit client, trial_counts)
  }))
}

fn main() {
  port = settings.port("PORT") else panic("PORT isn't set")
  check_newcomers_when_full(port)
  with_server(port, [], memory: 16 << 20, () => check_full_listener(port))
  check_many_funnels_fit(port)
  check_crowds_that_fit(port)
}
