// Handles one connection: it reads each request, and sends the replies.
import net
import server/listener
import ./dataset { Dataset }
import ./groups { Group }
import ./protocol { FunnelRequest, HistoryReply, HistoryRequest, Reason, Reply, Totals }
import ./search { Search }

const max_line_size = 16 << 10

pub const options: listener.Options = listener.Options {
  files_per_connection: 0,
  shutdown_timeout: 4s,
}

pub type PortionSize = Int where 1 <= it <= 100_000
pub data Settings { source: Dataset, portion_size: PortionSize }

pub fn handle_connection(edit connection: listener.Connection, settings: Settings) {
  loop {
    connection.mark_idle()
    line = connection.read_line(max_line_size)
    answer(edit connection, line, settings)

    // A mistake in a request is forgiven, but this client may be speaking some other protocol.
    if not line.trim_start().starts_with("\{") { return }
  }
}

fn answer(edit connection: listener.Connection, line: [u8], settings: Settings) {
  request = protocol.parse_request(line) catch problem {
    return connection.send(Reply.refused(problem).line())
  }

  match request {
    :funnel(asked) => stream_totals(edit connection, asked, settings)
    :history(asked) => connection.send(history_reply(asked, settings.source).line())
  }
}

fn stream_totals(edit connection: listener.Connection, request: FunnelRequest, settings: Settings) {
  var work = Search(settings.source, request.question(), Group.everyone(settings.source.visitors))
  loop {
    work.advance(settings.portion_size) catch _ { fail listener.EndReason.draining }
    totals = Totals {
      id: request.id,
      searched: work.scan.taken,
      total: work.scan.group.size,
      steps: work.totals(),
    }

    if work.scan.is_finished() { return connection.send(Reply.done(totals).line()) }
    connection.send(Reply.progress(totals).line())
  }
}

fn history_reply(request: HistoryRequest, source: Dataset) -> Reply {
  if request.visitor >= source.visitors {
    return :refused(Reason.unknown_visitor.problem(request.id))
  }

  :history(HistoryReply { id: request.id, events: source.history(request.visitor).events })
}

pub fn send_goodbye(_socket: net.Conn, _reason: listener.EndReason) {}
