// Checks who's let in when the built server is full, and when it isn't.
import net
import settings
import tasks
import server/listener { Connection }
import ./support/crowd { gather, gets_history, history }
import ./support/server {
  expect_counts, is_turned_away, receive, trial_counts, trial_funnel, with_client, with_id,
  with_server,
}

// Finishes funnels until one is refused, and returns how many were answered.
fn fill_with_groups(edit owner: Connection) -> Int {
  var answered = 0
  loop {
    owner.send(with_id(trial_funnel, answered + 1))
    if is_turned_away(owner.read_line(1 << 20)) { return answered }
    expect_counts(edit owner, trial_counts)
    answered += 1
  }
}

fn check_newcomers_when_full(port: net.Port) {
  with_server(port, [], memory: 64 << 20, () => with_client(port, owner => {
    answered = fill_with_groups(edit owner)
    if answered < 20 { panic("only {answered} funnels were answered") }

    _newcomers = gather(port, :asks_once, 1040)
    owner.send(history(0))
    _ = receive(edit owner, "history")

    // Nor does it lose its groups by sending a lot at once.
    owner.send(history(0).repeat(200))
    for _ in 0..200 { _ = receive(edit owner, "history") }
  }))
}

fn check_many_funnels_fit(port: net.Port) {
  with_server(port, ["--visitors", "100000"], memory: 2 << 30, () => tasks.each_index(300, _ => {
    with_client(port, client => {
      client.send(trial_funnel)
      _ = receive(edit client, "accepted")
      _ = receive(edit client, "done")
    })
  }))
}

// An idle crowd leaves room for a funnel. One that has sent a lot gives that room back once it's
// quiet, even if it stays connected.
fn check_crowds_that_fit(port: net.Port) {
  with_server(port, [], memory: 64 << 20, () => with_client(port, client => {
    client.send(history(0))
    _ = receive(edit client, "history")

    sockets = gather(port, :silent, 1600)
    if not sockets.all(socket => gets_history(socket)) { panic("an idle crowd was turned away") }
    for socket in sockets[..100] {
      var other = listener.wrap_outgoing(socket.id(), 5m)
      other.send(history(0).repeat(200))
      for _ in 0..200 { _ = receive(edit other, "history") }
    }

    _ = tasks.sleep(4s)
    client.send(trial_funnel)
    _ = receive(edit client, "accepted")
    expect_counts(edit client, trial_counts)
  }))
}

fn main() {
  port = settings.port("PORT") else panic("PORT isn't set")
  check_newcomers_when_full(port)
  check_many_funnels_fit(port)
  check_crowds_that_fit(port)
}
