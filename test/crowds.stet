// Checks that a crowd of other connections costs nobody their call, or their answer.
import net
import settings
import tasks
import ./support/client { expect_counts, receive, with_client }
import ./support/crowd { Crowd, gather }
import ./support/requests { trial_counts, trial_funnel }
import ./support/server { with_server }

// A funnel is accepted, and its client keeps reading while the crowd gathers.
fn check_funnel_in_crowd(port: net.Port, kind: Crowd, size: Size, expected: [Int]) {
  with_client(port, client => {
    client.send(trial_funnel)
    _ = receive(edit client, "accepted")
    _ = tasks.all(() => expect_counts(edit client, expected), () => gather(port, kind, size))
  })
}

fn check_large_funnel(port: net.Port) {
  for (kind, size) in [(Crowd.silent, Size(1600)), (:asks_once, 1600), (:floods, 400)] {
    with_server(port, ["--visitors", "10000000"], memory: 64 << 20, () => {
      check_funnel_in_crowd(port, kind, size, [6_005_861, 3_692_842, 1_873_528, 728_590])
    })
  }
}

fn check_slow_funnel(port: net.Port) {
  with_server(port, ["--pause", "200ms"], memory: 256 << 20, () => {
    check_funnel_in_crowd(port, :floods, 1600, trial_counts)
  })
}

fn main() {
  port = settings.port("PORT") else panic("PORT isn't set")
  check_large_funnel(port)
  check_slow_funnel(port)
}
