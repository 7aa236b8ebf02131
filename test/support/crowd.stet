// Crowds of connections that have no calls.
import net
import server/listener
import ./server { is_turned_away }

pub type Crowd = silent | asks_once | floods

pub fn history(visitor: Int) -> Text {
  "\{\"op\":\"history\",\"id\":{visitor},\"visitor\":{visitor}}\n"
}

// Asks for one history, and returns whether it came. Otherwise the client has to be turned away.
pub fn gets_history(socket: net.Conn) -> Bool {
  socket.add(history(0))
  var client = listener.wrap_outgoing(socket.id(), 5m)
  line = client.read_line(1 << 20) catch _ { panic("a newcomer got no reply") }
  if line.starts_with(`{"type":"history"`) { return true }
  if not is_turned_away(line) { panic("a newcomer got {line.utf8_lossy()}") }
  false
}

// Opens the connections one at a time. They stay open for as long as the result is kept.
pub fn gather(port: net.Port, kind: Crowd, size: Size) -> List<net.Conn> {
  flood = List.filled_by(10_000, history).join("")
  List.filled_by(size, _ => {
    socket = net.connect("127.0.0.1", port)
    match kind {
      :silent => {}
      :asks_once => _ = gets_history(socket)
      :floods => _ = Net.write_some(socket, flood)
    }

    socket
  })
}
