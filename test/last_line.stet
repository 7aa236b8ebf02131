// Checks what the built server makes of a last line with no newline. A scene's client can't close
// only its sending side.
import json
import net
import settings
import ./support/client { client_on, read_to_end, send_and_close }
import ./support/requests { history, pay_funnel, trial_funnel }
import ./support/server { with_server }

// Sends the input, closes the sending side, and returns every reply.
fn replies_to(port: net.Port, input: [u8]) -> List<json.Doc> {
  socket = send_and_close(port, input)
  var client = client_on(socket)
  read_to_end(edit client).map(line => json.parse(line))
}

// Gives each reply's type, with its code or its steps' visitors.
fn outline(replies: [json.Doc]) -> Text {
  replies
    .map(reply => {
      var words = "{reply.at("type").text()}"
      if reply.at("code").opt_text() is some(code) { words.add(" {code}") }
      for step in 0..4 {
        if reply.at("steps").item(step).at("visitors").opt_int() is some(count) {
          words.add(" {count}")
        }
      }

      words
    })
    .join(", ")
}

fn expect_outline(port: net.Port, input: Str, expected: Str) {
  found = outline(replies_to(port, input))
  if found != expected { panic("expected {expected}, but got {found}") }
}

// A whole request is answered, blank space is ignored, and half a request is refused.
fn check_each_kind_of_last_line(port: net.Port) {
  done = "done 3598 2214 1112 424"
  expect_outline(port, pay_funnel.trim_end(), "accepted, done 927")
  expect_outline(port, trial_funnel + " ", "accepted, {done}")

  // The funnel may be done before the server sees that no more is coming.
  found = outline(replies_to(port, trial_funnel + `{"op":"funnel","id":`))
  if found != "accepted, refused bad_request, {done}"
      and found != "accepted, {done}, refused bad_request" {
    panic("half a request got {found}")
  }
}

// Wherever the input stops, the replies are those that a newline there would have got.
fn check_every_ending(port: net.Port) {
  request = "{history(0).trim_end()}"
  conversation = "{request}\r\n \t\n  \{\"op\":\"cancel\",\"id\":2} \n\u{feff}{request}\n{request}"
  inputs = List.filled_by(conversation.size + 1, size => copy conversation.bytes[..size])
    + [16_383, 16_384, 16_385, 16_386, 40_000].map(size => request.pad_end(size).into_bytes())

  for input in inputs {
    found = replies_to(port, input).map(reply => "{reply.root().json()}")
    expected = replies_to(port, concat([input, "\n"])).map(reply => "{reply.root().json()}")
    if found != expected { panic("{input.size} bytes got {found}, and not {expected}") }
  }
}

fn main() {
  port = settings.port("PORT") else panic("PORT isn't set")
  with_server(port, ["--visitors", "6000"], memory: 256 << 20, () => {
    check_every_ending(port)
    check_each_kind_of_last_line(port)
  })
}
