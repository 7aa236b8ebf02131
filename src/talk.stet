// Handles one connection: it reads each request, and sends the replies.
import net
import server/listener
import ./dataset { Dataset }
import ./protocol { HistoryReply, Reason, Reply }

const max_line_size = 16 << 10

pub const options: listener.Options = listener.Options {
  files_per_connection: 0,
  shutdown_timeout: 4s,
}

pub fn handle_connection(edit connection: listener.Connection, source: Dataset) {
  loop {
    connection.mark_idle()
    line = connection.read_line(max_line_size)
    connection.send(answer(line, source).line())

    // A mistake in a request is forgiven, but this client may be speaking some other protocol.
    if not line.trim_start().starts_with("\{") { return }
  }
}

fn answer(line: [u8], source: Dataset) -> Reply {
  :history(request) = protocol.parse_request(line) catch problem { return :refused(problem) }
  if request.visitor >= source.visitors {
    return :refused(Reason.unknown_visitor.problem(request.id))
  }

  :history(HistoryReply { id: request.id, events: source.history(request.visitor).events })
}

pub fn send_goodbye(_socket: net.Conn, _reason: listener.EndReason) {}
