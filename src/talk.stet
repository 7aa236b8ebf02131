// Handles one connection: it reads each request, and works on the calls in between. Nothing is
// queued for a client that reads slowly. Its calls just wait for it.
//
// A connection ends in three stages:
// 1. `take_requests` stops reading. It returns if the client has stopped sending or its line was
//    refused, and fails for any other reason.
// 2. `finish_calls` answers the calls that were accepted, unless the client is gone or the server
//    is shutting down.
// 3. The listener calls `send_goodbye`, which tells the client any reason, and hangs up.
import net
import tasks
import server/listener { Connection, EndReason }
import server/slots
import ./dataset { Dataset }
import ./protocol { ErrorCode, Reply }
import ./room { Ledger }
import ./session { PortionSize, Session }

const max_line_size = 16 << 10
const max_lines_between_turns = 100
const idle_timeout = 1h  // People think between questions.

// Large buffers shrink after this much quiet. The listener frees an empty one after a second.
const quiet_before_shrinking = 2s

// A shutdown doesn't end a wait for a group, so `finish_calls` looks for one this often.
const shutdown_check_interval = 1s

// Small buffers are enough for this much input at once, and for a client with this much unread.
const max_small_input = 2 << 10
const max_small_backlog = 32 << 10
const max_unsent = 4 << 10  // The listener would hold back 64 KB of replies.

pub const options: listener.Options = listener.Options {
  files_per_connection: 0,
  idle_timeout,
  read_timeout: 60s,
  shutdown_timeout: 4s,
}

pub data Settings { source: Dataset, portion_size: PortionSize, pause: Duration }

// This always ends in a failure, so that `send_goodbye` closes the connection.
pub fn handle_connection(edit connection: Connection, settings: Settings) {
  if not room.admits_newcomer(settings.source.visitors) { fail EndReason.full }

  var calls = Session(settings.source, settings.portion_size)
  take_requests(edit connection, edit calls, settings.pause) catch ending {
    if lets_calls_finish(ending) { finish_calls(edit connection, edit calls, settings.pause) }
    fail ending
  }

  // A client that stopped sending, or was just refused, needs no goodbye.
  finish_calls(edit connection, edit calls, settings.pause)
  fail EndReason.closed
}

table lets_calls_finish(ending: EndReason) -> Bool {
  :closed or :idle or :too_long or :full => true
  :draining or :aborted or :stopped(_)   => false
}

// Why a run of lines is over.
type Stop = turn_is_due | client_stopped_sending | line_refused

// Answers requests, and gives the calls their turns, for as long as there can be more requests.
fn take_requests(edit connection: Connection, edit calls: Session, pause: Duration) {
  var unsent = 0
  loop {
    match answer_lines(edit connection, edit calls, edit unsent) {
      :turn_is_due => if calls.has_work() { work(edit connection, edit calls, pause) }
      :client_stopped_sending | :line_refused => return
    }
  }
}

// Lines that have arrived come first, but a steady stream of them mustn't stop the calls, which
// other connections may be waiting for. `unsent` counts the bytes of replies since `flush_replies`.
fn answer_lines(edit connection: Connection, edit calls: Session, edit unsent: Int) -> Stop {
  for _ in 0..max_lines_between_turns {
    line = next_line(edit connection, edit calls) else return :turn_is_due
    if not line.bytes.trim().is_empty() {
      reply = answer(edit calls, line.bytes).line()
      connection.send(reply)
      unsent += reply.size
      if protocol.ends_connection(line.bytes) { return :line_refused }
    }

    if line.is_last { return :client_stopped_sending }
    if unsent >= max_unsent {
      flush_replies(edit connection, edit calls)
      unsent = 0
    }
  }

  :turn_is_due
}

fn answer(edit calls: Session, line: [u8]) -> Reply {
  request = protocol.parse_request(line) catch problem { return :refused(problem) }
  calls.answer(request)
}

// A client that goes on asking without reading needs room for large buffers.
fn flush_replies(edit connection: Connection, edit calls: Session) {
  if not calls.room.has_large_buffers and Net.unacked_bytes(connection.socket) > max_small_backlog {
    grow_buffers(edit calls)
  }

  connection.flush()
}

data Line { bytes: List<u8>, is_last: Bool }

// Waits for the next line, or returns none if the calls have work first. Once the sending side has
// closed, whatever follows the last newline is a line too.
fn next_line(edit connection: Connection, edit calls: Session) -> Line? {
  connection.idle_timeout = if calls.has_unfinished_calls() { forever } else { idle_timeout }
  connection.mark_idle()
  bytes = read_whole_line(edit connection, edit calls) catch :closed {
    if connection.buffered_size() > max_line_size { fail EndReason.too_long }
    return Line { bytes: copy connection.buffered(), is_last: true }
  }

  Line { bytes: try bytes, is_last: false }
}

// Reads up to a newline, with buffers that suit what the client sends. It fails with `:full` if
// that's more at once than there's room for.
fn read_whole_line(edit connection: Connection, edit calls: Session) -> List<u8>? {
  if calls.room.has_large_buffers and connection.buffered_size() == 0 {
    outcome = connection.wait_for_input_or(
      calls.work_added(),
      quiet_before_shrinking,
      () => calls.has_work(),
    )
    if outcome is :timed_out { calls.room.shrink_buffers() }
  }

  loop {
    max_size = if calls.room.has_large_buffers { max_line_size } else { max_small_input }
    line = connection.read_line_or(
      max_size,
      calls.work_added(),
      () => calls.has_work(),
    ) catch :too_long {
      if calls.room.has_large_buffers { fail EndReason.too_long }
      grow_buffers(edit calls)
      continue
    }

    input_size = connection.buffered_size() + (line?.size else 0)
    if input_size > max_small_input { grow_buffers(edit calls) }
    return line
  }
}

fn grow_buffers(edit calls: Session) {
  if not calls.room.has_large_buffers and not calls.room.grow_buffers() { fail EndReason.full }
}

fn work(edit connection: Connection, edit calls: Session, pause: Duration) {
  // The room for a turn's replies is given back only once they've been sent.
  claim before Ledger.keep(_, _, _) { Connection.flush returned _ }
  claim room.give_back never called

  replies = calls.take_turn() catch _ { fail EndReason.draining }
  for reply in take replies { connection.send(reply.line()) }
  connection.flush()
  calls.update_room()
  connection.mark_idle()

  if calls.has_running_calls() and tasks.sleep(pause) is not :woke { fail EndReason.draining }
}

// However its requests have ended, the client may still be reading. If it's gone, a send fails.
fn finish_calls(edit connection: Connection, edit calls: Session, pause: Duration) {
  connection.flush()
  connection.mark_idle()
  while calls.has_unfinished_calls() {
    if listener.is_draining() { fail EndReason.draining }
    _ = connection.wait_for(calls.work_added(), shutdown_check_interval, () => calls.has_work())
    work(edit connection, edit calls, pause)
  }
}

pub fn send_goodbye(socket: net.Conn, ending: EndReason) {
  code: ErrorCode = match ending {
    :full => :server_full
    :draining => :shutting_down
    :idle => :idle
    :too_long => :line_too_long
    :closed => return hang_up(socket)
    :stopped(_) | :aborted => return
  }

  _ = Net.write(socket, Reply.goodbye(code.problem(none)).line())
  if ending is not :draining { hang_up(socket) }
}

// Closing with input unread is a reset, which may lose the last replies, so this first drops input
// until the client closes too, or the listener's `on_end_timeout` of two seconds is over.
fn hang_up(socket: net.Conn) {
  Net.shutdown(socket)
  var dropped = List<u8>()
  _ = slots.try_run(closing_limit(), "", () => {
    while Net.read(socket, edit dropped, max_small_input) is :ok(_) { dropped.clear() }
  })

  _ = Net.read_some(socket, edit dropped, max_small_input)
  Net.close(socket)
}

// How many connections may wait in `hang_up` at once. No room is kept for them any more, so they
// have to fit in the 5% of the memory limit that's between a full server and stopped tasks.
//
// The listener counts 20 KB for a connection, and gives them half of the limit, which is one for
// every 40 KB. A 32nd of that is README.md's one for every 1.25 MB, which by the same count takes
// under 2% of the limit. It's fewer if the process is short of file descriptors.
fn closing_limit() -> slots.Limit {
  slots.Limit { name: "closing", max_per_key: options.effective_max_connections() / 32 }
}
