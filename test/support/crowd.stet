// Crowds of connections, which use the server's memory in every way that they can without a funnel.
import net
import tasks
import ./client { client_on, connect, is_turned_away, receive_accepted, receive_counts }
import ./requests { history, trial_funnel }

pub type Crowd =
  | silent
  | asks_once
  | floods         // sends thousands of requests, and doesn't read
  | floods_later   // does that once they've all connected
  | trickles       // does that a few requests at a time
  | stops_halfway  // through the longest request
  | never_ends_line
  | speaks_nonsense  // and goes on sending after it's hung up on

const longest_history = 115  // This visitor has the most events that anyone can.

// Asks for one history, and returns whether it came. Otherwise the client has to be turned away.
pub fn gets_history(socket: net.Conn) -> Bool {
  socket.add(history(0))
  var client = client_on(socket)
  line = client.read_line(1 << 20) catch _ { panic("a newcomer got no reply") }
  if line.starts_with(`{"type":"history"`) { return true }
  if not is_turned_away(line, id: 0) { panic("a newcomer got {line.utf8_lossy()}") }
  false
}

// Opens the connections one at a time. They stay open for as long as the result is kept.
pub fn gather(port: net.Port, kind: Crowd, size: Size) -> List<net.Conn> {
  flood = List.filled_by(10_000, history).join("")
  opening: Text = match kind {
    :silent | :asks_once | :floods_later | :trickles => ""
    :floods => flood
    :stops_halfway => "\{".pad_end(16_000)
    :never_ends_line => "\{".pad_end(flood.size)
    :speaks_nonsense => "HELO\n" + flood
  }

  sockets = List.filled_by(size, _ => {
    socket = connect(port)
    if kind is :asks_once { _ = gets_history(socket) } else { _ = Net.write_some(socket, opening) }
    socket
  })

  if kind is :floods_later { send_to_all(sockets, flood) }
  if kind is :trickles {
    for _ in 0..30 {
      send_to_all(sockets, history(longest_history).repeat(20))
      _ = tasks.sleep(100ms)
    }
  }

  sockets
}

fn send_to_all(sockets: [net.Conn], bytes: [u8]) {
  for socket in sockets { _ = Net.write_some(socket, bytes) }
}

// Asks `trial_funnel`, and keeps reading while these crowds gather in order. They stay until it's
// done. Returns how many visitors each step has, or none if the funnel is turned away at once.
pub fn run_funnel_in_crowds(port: net.Port, crowds: [(Crowd, Size)]) -> List<Int>? {
  socket = connect(port)
  var client = client_on(socket)
  client.send(trial_funnel)
  _ = try receive_accepted(edit client)

  (counts, _sockets) = tasks.all(
    () => receive_counts(edit client),
    () => crowds.map(((kind, size)) => gather(port, kind, size)),
  )
  counts
}
