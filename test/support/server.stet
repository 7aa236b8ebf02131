// How the scripts start the built server, and talk to it.
import exec
import json
import net
import tasks
import server/listener { Connection }

pub fn server_command(port: net.Port, options: [Text], memory: Int) -> exec.Command {
  program = Env.get("PROGRAM") else panic("PROGRAM isn't set")
  arguments: List<Text> = [
    "STET_MEMORY={memory}",
    copy Str(program),
    "--listen",
    "127.0.0.1:{port}",
  ]
  exec.any_program("env", arguments + options)
}

pub fn with_server<E>(port: net.Port, options: [Text], memory: Int, exercise: fn() fails E) {
  command = server_command(port, options, memory)
  :started(server) = exec.start(command, exec.Start { output: :pipe, error: :pipe })
    else panic("the server didn't start")
  log = Exec.stream(server, :error) else panic("the server has no log")
  tasks.cancel_when(
    () => {
      if Exec.stream(server, :output)?.next() is none { panic("the server didn't start") }
      exercise()
      if exec.stop(server, :term, 10s) is not :exited(0) { panic("the server didn't stop cleanly") }
    },
    () => watch_log(log),
  )
}

// No connection may end in a panic, or be stopped for lack of memory.
fn watch_log(log: net.ConnId) {
  var lines = listener.wrap_outgoing(log, forever)
  loop {
    line = lines.read_line(1 << 20) catch _ { break }
    if line.contains("Panic") or line.contains("stopped") {
      panic("the server logged {line.utf8_lossy()}")
    }
  }

  _ = tasks.sleep(forever)
}

pub fn with_client<E>(port: net.Port, talk: fn(edit Connection) fails E) {
  socket = net.connect("127.0.0.1", port)
  var connection = listener.wrap_outgoing(socket.id(), 5m)
  talk(edit connection)
}

// Returns the next reply that isn't a partial total, which has to be of this type.
pub fn receive(edit client: Connection, expected: Str) -> json.Doc {
  loop {
    line = client.read_line(1 << 20)
    reply = json.parse(line)
    found = reply.at("type").text()
    if found == expected { return reply }
    if found != "progress" { panic("expected {expected}, but got {line.utf8_lossy()}") }
  }
}

// Returns whether a reply refuses a call, or a whole connection, for lack of room.
pub fn is_turned_away(line: [u8]) -> Bool {
  line.contains(`"code":"server_full"`)
    and (line.starts_with(`{"type":"refused"`) or line.starts_with(`{"type":"goodbye"`))
}

// Reads a funnel's replies to their end, and checks how many visitors each step has.
pub fn expect_counts(edit client: Connection, expected: [Int]) {
  done = receive(edit client, "done")
  found = List.filled_by(expected.size, step => done.at("steps").item(step).at("visitors").int())
  if found != expected { panic("expected {expected}, but got {found}") }
}

// Reads a listing's portions to their end.
pub fn count_listed(edit client: Connection) -> Int {
  var listed = 0
  loop {
    portion = receive(edit client, "members")
    listed += portion.at("visitors").decode<List<Int>>().size
    if not portion.at("more").bool() { return listed }
  }
}

pub fn members(handle: Str, more: Str = "") -> Text {
  "\{\"op\":\"members\",\"id\":1,\"group\":\"{handle}\"{more}}\n"
}

pub fn funnel(id: Int, steps: Size) -> Text {
  visits = List.filled(steps, `{"event":"visit_site"}`).join(",")
  "\{\"op\":\"funnel\",\"id\":{id},\"steps\":[{visits}]}\n"
}

// The brief's question. Some drop out of it for each reason.
pub const trial_funnel = `{"op":"funnel","id":1,"within_seconds":604800,"unless":["cancel_trial"],`
  + `"steps":[{"event":"start_trial"},{"event":"create_project"},{"event":"invite_teammate"},`
  + `{"event":"pay"}]}`
  + "\n"

// How many of the default million visitors reach each of its steps.
pub const trial_counts: List<Int> = [599_634, 368_817, 187_117, 72_462]

pub fn with_id(request: Str, id: Int) -> Text { request.replace(`"id":1,`, "\"id\":{id},") }

pub const pay_funnel = `{"op":"funnel","id":1,"steps":[{"event":"pay"}]}` + "\n"

// Adds a group to a funnel's request, and asks what its members did after their last step.
pub fn after_drop(request: Str, handle: Str, more: Str = "") -> Text {
  "\{\"group\":\"{handle}\",\"after_drop\":true{more},{request[1..]}"
}

pub fn from_second(request: Str, date: Int) -> Text { "\{\"from\":{date},{request[1..]}" }

pub fn longest_funnel(id: Int) -> Text { funnel(id, 16) }
