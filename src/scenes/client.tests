// How a scene talks to the server, and reads its replies.
import json
import server/scenarios { write_bytes, write_bytes_until }
import ../events { Seconds }
import ../protocol { Accepted, Reply, Totals }
import ./requests { funnel, members, release }

pub fn replies_in(received: scenarios.Reply) -> List<Reply> {
  received.bytes().utf8_lossy().lines().map(line => json.decode_strict<Reply>(line))
}

// Sends text on the named connection, which stays open, and returns what arrives straight away.
pub fn send(connection: Str, text: Str) -> List<Reply> {
  replies_in(write_bytes(connection, "{text}\n", 100ms))
}

// Returns all that arrives in the next 20 seconds, which is time for a few calls to finish.
pub fn receive(connection: Str) -> List<Reply> {
  replies_in(write_bytes_until(connection, "", 20s, _ => false))
}

// Sends text, and returns all that comes of it.
pub fn ask(connection: Str, text: Str) -> List<Reply> {
  send(connection, text) + receive(connection)
}

// Starts a funnel on an idle connection, and returns the handle of all who drop out.
pub fn start(connection: Str, request: Str) -> Text {
  handles_in(send(connection, request)).dropped_out
}

// Sums up each reply in a few words, as in "accepted 1, refused 1 id_in_use".
pub fn outline(replies: [Reply]) -> Text {
  replies
    .map(reply => {
      fields = json.parse(reply.line())
      var words = "{fields.at("type").text()}"
      if fields.at("id").opt_int() is some(id) { words.add(" {id}") }
      if fields.at("code").opt_text() is some(code) { words.add(" {code}") }
      words
    })
    .join(", ")
}

pub data Handles { dropped_out: Text, stopped_before: List<Text> }

pub fn handles_in(replies: [Reply]) -> Handles {
  [:accepted(Accepted { dropped_out: some(all), stopped_before: some(by_depth), .. }), ..] =
    replies else panic("it wasn't accepted")
  Handles { dropped_out: "{all}", stopped_before: by_depth.map(handle => "{handle}") }
}

pub fn last_totals(replies: [Reply]) -> Totals {
  [.., :done(totals)] = replies else panic("it didn't finish")
  totals
}

pub fn counts_of(totals: Totals) -> List<Int> { totals.steps.map(step => step.visitors) }

pub fn medians_of(totals: Totals) -> List<Seconds?> {
  totals.steps.map(step => step.median_delay_seconds)
}

// Gives each step's `lost` as late/disqualified/skipped/stalled, or "-" if it has none.
pub fn losses_of(totals: Totals) -> Text {
  totals.steps
    .map(step => {
      lost = step.lost else return Text("-")
      "{lost.late}/{lost.disqualified}/{lost.skipped}/{lost.stalled}"
    })
    .join(" ")
}

// Joins a listing's portions, of which only the last may say that there's no more.
pub fn listed(connection: Str, request: Str) -> List<Size> {
  replies = ask(connection, request)
  expect replies is [:accepted(_), _, ..]

  var visitors = List<Size>()
  for at in 1..replies.size {
    :members(portion) = replies[at] else panic("a wrong reply")
    expect portion.visitors.size <= 100 and portion.more == (at < replies.size - 1)
    visitors.extend(portion.visitors)
  }

  visitors
}

// Returns a group's total, and its first five members.
pub fn first_five(handle: Str, more: Str) -> (Int, List<Size>) {
  [:accepted(_), :members(listing)] =
    ask("bob", members(1, handle, more + `,"limit":5`)) else panic("wrong replies")
  (listing.total, listing.visitors)
}

// Asks a funnel of one step, and returns its total, its visitors and their median delay.
pub fn count_one_step(fields: Str) -> (Int, Int, Seconds?) {
  totals = last_totals(ask("cy", funnel(1, fields)))
  expect outline(send("cy", release(1))) == "released 1" and losses_of(totals) == "-"
  (totals.total, totals.steps[0].visitors, totals.steps[0].median_delay_seconds)
}
