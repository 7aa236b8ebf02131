// How the scripts talk to the built server.
import json
import net
import server/listener { Connection }

pub fn connect(port: net.Port) -> net.Conn { net.connect("127.0.0.1", port) }

// Connects, sends the input and closes the sending side, as a client at the end of a pipe does.
pub fn send_and_close(port: net.Port, input: [u8]) -> net.Conn {
  socket = connect(port)
  socket.add(input)
  Net.shutdown(socket)
  socket
}

// This works for as long as the socket is kept.
pub fn client_on(socket: net.Conn) -> Connection { listener.wrap_outgoing(socket.id(), 5m) }

pub fn with_client<E>(port: net.Port, talk: fn(edit Connection) fails E) {
  socket = connect(port)
  var client = client_on(socket)
  talk(edit client)
}

// Returns every line until the server closes the connection.
pub fn read_to_end(edit client: Connection) -> List<Text> {
  var lines = List<Text>()
  loop {
    line = client.read_line(1 << 20) catch :closed { return lines }
    lines.push(line.utf8() else panic("a reply wasn't text"))
  }
}

// Returns the next reply that isn't a partial total, which has to be of this type.
pub fn receive(edit client: Connection, expected: Str) -> json.Doc {
  loop {
    line = client.read_line(1 << 20)
    reply = json.parse(line)
    found = reply.at("type").text()
    if found == expected { return reply }
    if found != "progress" { panic("expected {expected}, but got {line.utf8_lossy()}") }
  }
}

// Returns whether a reply ends a whole connection for lack of room.
pub fn is_full_goodbye(line: [u8]) -> Bool {
  line.starts_with(`{"type":"goodbye","code":"server_full"`)
}

// Returns whether a reply does that, or refuses the call with this id for lack of room.
pub fn is_turned_away(line: [u8], id: Int = 1) -> Bool {
  is_full_goodbye(line)
    or line.starts_with("\{\"type\":\"refused\",\"id\":{id},\"code\":\"server_full\"")
}

// Reads the first reply to the call with this id. That has to be `accepted`, or else the call has
// to be turned away, which gives none.
pub fn receive_accepted(edit client: Connection, id: Int = 1) -> json.Doc? {
  line = client.read_line(1 << 20)
  if is_turned_away(line, id) { return none }
  if not line.starts_with(`{"type":"accepted"`) { panic("it got {line.utf8_lossy()}") }
  json.parse(line)
}

// Reads a funnel's replies to their end, and returns how many visitors each step has.
pub fn receive_counts(edit client: Connection) -> List<Int> {
  receive(edit client, "done").at("steps").items().map(step => step.at("visitors").int())
}

pub fn expect_counts(edit client: Connection, expected: [Int]) {
  found = receive_counts(edit client)
  if found != expected { panic("expected {expected}, but got {found}") }
}

// Reads a listing's portions to their end.
pub fn count_listed(edit client: Connection) -> Int {
  var listed = 0
  loop {
    portion = receive(edit client, "members")
    listed += portion.at("visitors").decode<List<Int>>().size
    if not portion.at("more").bool() { return listed }
  }
}
