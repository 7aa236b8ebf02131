// Checks each kind of crowd against a funnel, where the built server has the least memory to spare.
// It knows nothing of how the server works out its room.
//
// Run it with `--thorough`, which tests the optimized build. Without that, the connections' stacks
// grow by more after they're let in, and a flood at 24 MB can cut off the funnel.
import net
import settings
import ./support/crowd { Crowd, run_funnel_in_crowds }
import ./support/server { with_server }

const crowd_size = 700  // This is more than the listener has slots for.

// Returns false if the funnel is refused. Otherwise it has to finish while the crowd is there, and
// each newcomer meanwhile has to get an answer or a goodbye.
fn is_accepted_in_crowd(port: net.Port, kind: Crowd, options: [Text], kilobytes: Int) -> Bool {
  var is_accepted = false
  with_server(port, options, memory: kilobytes << 10, () => {
    is_accepted = run_funnel_in_crowds(port, [(kind, crowd_size), (:asks_once, 20)]) is not none
  })

  is_accepted
}

fn main() {
  port = settings.port("PORT") else panic("PORT isn't set")

  // A large funnel leaves the crowd little room. Its lists of bits have just doubled.
  var kilobytes = 16 << 10
  while not is_accepted_in_crowd(port, :silent, ["--visitors", "2100000"], kilobytes) {
    kilobytes += 128
  }

  for kind in Crowd.all {
    if not is_accepted_in_crowd(port, kind, ["--visitors", "2100000"], kilobytes + 128) {
      panic("a funnel was refused with more memory")
    }
  }

  // A small one leaves it a lot, so any memory that a connection isn't counted for adds up.
  for kind in Crowd.all {
    pause: Text = if kind is :trickles { "1s" } else { "250ms" }
    if not is_accepted_in_crowd(port, kind, ["--visitors", "100000", "--pause", pause], 24 << 10) {
      panic("a funnel was refused with memory to spare")
    }
  }
}
