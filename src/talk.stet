// Handles one connection: it reads each request, and works on the calls in between. Nothing is
// queued for a client that reads slowly. Its calls just wait for it.
import net
import tasks
import server/listener { Connection, EndReason }
import ./dataset { Dataset }
import ./protocol { Reason, Reply }
import ./session { PortionSize, Session }

const max_line_size = 16 << 10
const max_lines_between_turns = 100
const idle_timeout = 1h  // People think between questions.

pub const options: listener.Options = listener.Options {
  files_per_connection: 0,
  idle_timeout,
  read_timeout: 60s,
  shutdown_timeout: 4s,
}

pub data Settings { source: Dataset, portion_size: PortionSize, pause: Duration }

pub fn handle_connection(edit connection: Connection, settings: Settings) {
  var calls = Session(settings.source, settings.portion_size)
  take_requests(edit connection, edit calls, settings.pause) catch ending {
    if ending is :idle | :too_long | :full {
      finish_calls(edit connection, edit calls, settings.pause)
    }

    fail ending
  }

  finish_calls(edit connection, edit calls, settings.pause)
}

// Returns when the client has closed its sending side, or sent a line that ends the connection.
fn take_requests(edit connection: Connection, edit calls: Session, pause: Duration) {
  var lines_since_turn = 0
  loop {
    // Lines that have arrived come first, but a steady stream of them mustn't stop the calls, which
    // other connections may be waiting for.
    if lines_since_turn >= max_lines_between_turns {
      if calls.has_work() { work(edit connection, edit calls, pause) }
      lines_since_turn = 0
    }

    connection.idle_timeout = if calls.has_unfinished_calls() { forever } else { idle_timeout }
    connection.mark_idle()
    input = connection.read_line_or(
      max_line_size,
      calls.work_added(),
      () => calls.has_work(),
    ) catch :closed {
      return answer_last_line(edit connection, edit calls)
    }

    line = input else {
      work(edit connection, edit calls, pause)
      lines_since_turn = 0
      continue
    }

    lines_since_turn += 1
    if line.trim().is_empty() { continue }
    connection.send(answer(edit calls, line).line())
    if protocol.ends_connection(line) { return }
  }
}

// Once the sending side has closed, whatever follows the last newline is a line too.
fn answer_last_line(edit connection: Connection, edit calls: Session) {
  line = connection.buffered()
  if line.size > max_line_size { fail EndReason.too_long }
  if not line.trim().is_empty() { connection.send(answer(edit calls, line).line()) }
}

fn answer(edit calls: Session, line: [u8]) -> Reply {
  request = protocol.parse_request(line) catch problem { return :refused(problem) }
  calls.answer(request)
}

fn work(edit connection: Connection, edit calls: Session, pause: Duration) {
  // The room for a turn's replies is given back only once they've been sent.
  claim before Session.update_room(_) { Connection.flush returned _ }

  replies = calls.take_turn() catch _ { fail EndReason.draining }
  for reply in take replies { connection.send(reply.line()) }
  connection.flush()
  calls.update_room()
  connection.mark_idle()

  if calls.has_running_calls() and tasks.sleep(pause) is not :woke { fail EndReason.draining }
}

// However its requests have ended, the client may still be reading. If it's gone, a send fails.
fn finish_calls(edit connection: Connection, edit calls: Session, pause: Duration) {
  connection.flush()
  connection.mark_idle()
  while calls.has_unfinished_calls() {
    if listener.is_draining() { fail EndReason.draining }
    _ = connection.wait_for(calls.work_added(), 1s, () => calls.has_work())
    work(edit connection, edit calls, pause)
  }
}

pub fn send_goodbye(socket: net.Conn, ending: EndReason) {
  reason: Reason = match ending {
    :full => :server_full
    :draining => :shutting_down
    :idle => :idle
    :too_long => :line_too_long
    :stopped(_) | :closed | :aborted => return
  }

  _ = Net.write(socket, Reply.goodbye(reason.problem(none)).line())
}
