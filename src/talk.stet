// Handles one connection: it reads each request, and works on the calls in between. Nothing is
// queued for a client that reads slowly. Its calls just wait for it.
import net
import tasks
import server/listener { Connection, EndReason }
import server/slots
import ./dataset { Dataset }
import ./protocol { Reason, Reply }
import ./room { Ledger }
import ./session { PortionSize, Session }

const max_line_size = 16 << 10
const max_lines_between_turns = 100
const idle_timeout = 1h  // People think between questions.

// Small buffers are enough for this much input at once, and for a client with this much unread.
const max_small_input = 2 << 10
const max_small_backlog = 32 << 10
const max_unsent = 4 << 10  // The listener would hold back 64 KB of replies.

pub const options: listener.Options = listener.Options {
  files_per_connection: 0,
  idle_timeout,
  read_timeout: 60s,
  shutdown_timeout: 4s,
}

pub data Settings { source: Dataset, portion_size: PortionSize, pause: Duration }

// This always ends in a failure, so that `send_goodbye` closes the connection.
pub fn handle_connection(edit connection: Connection, settings: Settings) {
  if not room.admits_newcomer(settings.source.visitors) { fail EndReason.full }

  var calls = Session(settings.source, settings.portion_size)
  take_requests(edit connection, edit calls, settings.pause) catch ending {
    if ending is :closed | :idle | :too_long | :full {
      finish_calls(edit connection, edit calls, settings.pause)
    }

    fail ending
  }
}

// Fails with `:closed` when the client has closed its sending side, or sent a line that ends the
// connection.
fn take_requests(edit connection: Connection, edit calls: Session, pause: Duration) {
  var lines_since_turn = 0, unsent = 0
  loop {
    // Lines that have arrived come first, but a steady stream of them mustn't stop the calls, which
    // other connections may be waiting for.
    if lines_since_turn >= max_lines_between_turns {
      if calls.has_work() { work(edit connection, edit calls, pause) }
      lines_since_turn = 0
    }

    connection.idle_timeout = if calls.has_unfinished_calls() { forever } else { idle_timeout }
    connection.mark_idle()
    input = next_line(edit connection, edit calls) catch :closed {
      answer_last_line(edit connection, edit calls)
      fail EndReason.closed
    }

    line = input else {
      work(edit connection, edit calls, pause)
      lines_since_turn = 0
      continue
    }

    lines_since_turn += 1
    if line.trim().is_empty() { continue }
    reply = answer(edit calls, line).line()
    connection.send(reply)
    if protocol.ends_connection(line) { fail EndReason.closed }

    unsent += reply.size
    if unsent >= max_unsent {
      if not calls.room.has_large_buffers
          and Net.unacked_bytes(connection.socket) > max_small_backlog {
        grow_buffers(edit calls)
      }

      connection.flush()
      unsent = 0
    }
  }
}

// Returns the next line, or none if the calls have work first. It fails with `:full` if the client
// has sent more at once than there's room for.
fn next_line(edit connection: Connection, edit calls: Session) -> List<u8>? {
  // The listener frees an empty buffer after a second of quiet.
  if calls.room.has_large_buffers and connection.buffered_size() == 0 {
    outcome = connection.wait_for_input_or(calls.work_added(), 2s, () => calls.has_work())
    if outcome is :timed_out { calls.room.shrink_buffers() }
  }

  loop {
    max_size = if calls.room.has_large_buffers { max_line_size } else { max_small_input }
    line = connection.read_line_or(
      max_size,
      calls.work_added(),
      () => calls.has_work(),
    ) catch :too_long {
      if calls.room.has_large_buffers { fail EndReason.too_long }
      grow_buffers(edit calls)
      continue
    }

    input_size = connection.buffered_size() + (line?.size else 0)
    if input_size > max_small_input { grow_buffers(edit calls) }
    return line
  }
}

fn grow_buffers(edit calls: Session) {
  if not calls.room.has_large_buffers and not calls.room.grow_buffers() { fail EndReason.full }
}

// Once the sending side has closed, whatever follows the last newline is a line too.
fn answer_last_line(edit connection: Connection, edit calls: Session) {
  line = connection.buffered()
  if line.size > max_line_size { fail EndReason.too_long }
  if not line.trim().is_empty() { connection.send(answer(edit calls, line).line()) }
}

fn answer(edit calls: Session, line: [u8]) -> Reply {
  request = protocol.parse_request(line) catch problem { return :refused(problem) }
  calls.answer(request)
}

fn work(edit connection: Connection, edit calls: Session, pause: Duration) {
  // The room for a turn's replies is given back only once they've been sent.
  claim before Ledger.keep(_, _, _) { Connection.flush returned _ }

  replies = calls.take_turn() catch _ { fail EndReason.draining }
  for reply in take replies { connection.send(reply.line()) }
  connection.flush()
  calls.update_room()
  connection.mark_idle()

  if calls.has_running_calls() and tasks.sleep(pause) is not :woke { fail EndReason.draining }
}

// However its requests have ended, the client may still be reading. If it's gone, a send fails.
fn finish_calls(edit connection: Connection, edit calls: Session, pause: Duration) {
  connection.flush()
  connection.mark_idle()
  while calls.has_unfinished_calls() {
    if listener.is_draining() { fail EndReason.draining }
    _ = connection.wait_for(calls.work_added(), 1s, () => calls.has_work())
    work(edit connection, edit calls, pause)
  }
}

pub fn send_goodbye(socket: net.Conn, ending: EndReason) {
  reason: Reason = match ending {
    :full => :server_full
    :draining => :shutting_down
    :idle => :idle
    :too_long => :line_too_long
    :closed => return hang_up(socket)
    :stopped(_) | :aborted => return
  }

  _ = Net.write(socket, Reply.goodbye(reason.problem(none)).line())
  if ending is not :draining { hang_up(socket) }
}

// Closing with input unread is a reset, which may lose the last replies, so this first drops input
// until the client closes too, or `on_end_timeout` is over. The listener would do that for any
// number of connections, but no room is kept for them any more, so only a few may wait.
fn hang_up(socket: net.Conn) {
  Net.shutdown(socket)
  var dropped = List<u8>()
  closing = slots.Limit { name: "closing", max_per_key: options.effective_max_connections() / 32 }
  _ = slots.try_run(closing, "", () => {
    while Net.read(socket, edit dropped, max_small_input) is :ok(_) { dropped.clear() }
  })

  _ = Net.read_some(socket, edit dropped, max_small_input)
  Net.close(socket)
}
