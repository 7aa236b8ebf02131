// Checks that a crowd of other connections costs nobody their call, or their answer.
import net
import settings
import ./support/crowd { Crowd, run_funnel_in_crowds }
import ./support/requests { trial_counts }
import ./support/server { with_server }

fn check_funnel_in_crowd(port: net.Port, kind: Crowd, size: Size, expected: [Int]) {
  found = run_funnel_in_crowds(port, [(kind, size)]) else panic("the funnel was refused")
  if found != expected { panic("expected {expected}, but got {found}") }
}

fn check_large_funnel(port: net.Port) {
  for (kind, size) in [(Crowd.silent, Size(1600)), (:asks_once, 1600), (:floods, 400)] {
    with_server(port, ["--visitors", "10000000"], memory: 64 << 20, () => {
      check_funnel_in_crowd(port, kind, size, [6_005_861, 3_692_842, 1_873_528, 728_590])
    })
  }
}

fn check_slow_funnel(port: net.Port) {
  with_server(port, ["--pause", "200ms"], memory: 256 << 20, () => {
    check_funnel_in_crowd(port, :floods, 1600, trial_counts)
  })
}

fn main() {
  port = settings.port("PORT") else panic("PORT isn't set")
  check_large_funnel(port)
  check_slow_funnel(port)
}
