// Checks what the built server makes of a last line with no newline. A scene's client can't close
// only its sending side.
import json
import net
import settings
import server/listener
import ./support/server { pay_funnel, trial_funnel, with_server }

// Sends the input, closes the sending side, and returns every reply.
fn replies_to(port: net.Port, input: [u8]) -> List<json.Doc> {
  socket = net.connect("127.0.0.1", port)
  socket.add(input)
  Net.shutdown(socket)

  var client = listener.wrap_outgoing(socket.id(), 5m), replies = List<json.Doc>()
  loop {
    line = client.read_line(1 << 20) catch :closed { return replies }
    replies.push(json.parse(line))
  }
}

// Gives each reply's type, with its code or its steps' visitors.
fn outline(replies: [json.Doc]) -> Text {
  replies
    .map(reply => {
      var words = "{reply.at("type").text()}"
      if reply.at("code").opt_text() is some(code) { words.add(" {code}") }
      for step in 0..4 {
        if reply.at("steps").item(step).at("visitors").opt_int() is some(count) {
          words.add(" {count}")
        }
      }

      words
    })
    .join(", ")
}

fn expect_outline(port: net.Port, input: Str, expected: Str) {
  found = outline(replies_to(port, input))
  if found != expected { panic("expected {expected}, but got {found}") }
}

// These are the owner's own cases.
fn check_cases(port: net.Port) {
  done = "done 3598 2214 1112 424"
  expect_outline(port, pay_funnel.trim_end(), "accepted, done 927")
  expect_outline(port, trial_funnel + " ", "accepted, {done}")

  // The funnel may be done before the server sees that no more is coming.
  found = outline(replies_to(port, trial_funnel + `{"op":"funnel","id":`))
  if found != "accepted, refused bad_request, {done}"
      and found != "accepted, {done}, refused bad_request" {
    panic("half a request got {found}")
  }
}

// Wherever the input stops, the replies are those that a newline there would have got.
fn check_every_ending(port: net.Port) {
  history = `{"op":"history","id":1,"visitor":0}`
  conversation = "{history}\r\n \t\n  \{\"op\":\"cancel\",\"id\":2} \n\u{feff}{history}\n{history}"
  inputs = List.filled_by(conversation.size + 1, size => copy conversation.bytes[..size])
    + [16_383, 16_384, 16_385, 16_386, 40_000].map(size => history.pad_end(size).into_bytes())

  for input in inputs {
    found = replies_to(port, input).map(reply => "{reply.root().json()}")
    expected = replies_to(port, concat([input, "\n"])).map(reply => "{reply.root().json()}")
    if found != expected { panic("{input.size} bytes got {found}, and not {expected}") }
  }
}

fn main() {
  port = settings.port("PORT") else panic("PORT isn't set")
  with_server(port, ["--visitors", "6000"], memory: 256 << 20, () => {
    check_every_ending(port)
    check_cases(port)
  })
}
