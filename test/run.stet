// Checks the built server on real sockets, as README.md runs it and at its largest sizes.
import json
import net
import settings
import tasks
import server/listener { Connection }
import ./support/client { client_on, count_listed, receive, send_and_close, with_client }
import ./support/requests {
  after_drop, among, from_second, longest_funnel, members, pay_funnel, trial_funnel, with_id,
}
import ./support/server { with_server }

const support_funnel = `{"op":"funnel","id":2,"steps":[{"event":"hit_error"},`
  + `{"event":"contact_support","within_seconds":3600}]}`
  + "\n"

// This is README.md's example, with every option at its default. A second client asks about whole
// histories too, and closes its sending side while its call is still waiting.
fn check_example(port: net.Port) {
  with_client(port, owner => {
    owner.send(trial_funnel)
    handle = "{receive(edit owner, "accepted").at("dropped_out").text()}"

    socket = send_and_close(port, among(support_funnel, handle))
    var other = client_on(socket)
    _ = receive(edit other, "accepted")

    if receive(edit owner, "progress").at("searched").int() != 20_000 { panic("a wrong portion") }
    expect_done(
      edit owner,
      `{"type":"done","id":1,"searched":1000000,"total":1000000,"steps":[`
        + `{"event":"start_trial","visitors":599634},`
        + `{"event":"create_project","visitors":368817,"median_delay_seconds":1990,`
        + `"lost":{"late":24838,"disqualified":40452,"skipped":4880,"stalled":160647}},`
        + `{"event":"invite_teammate","visitors":187117,"median_delay_seconds":32500,`
        + `"lost":{"late":21306,"disqualified":22478,"skipped":18132,"stalled":119784}},`
        + `{"event":"pay","visitors":72462,"median_delay_seconds":198000,`
        + `"lost":{"late":24896,"disqualified":9096,"skipped":0,"stalled":80663}}]}`,
    )
    expect_done(
      edit other,
      `{"type":"done","id":2,"searched":527172,"total":527172,"steps":[`
        + `{"event":"hit_error","visitors":136809},`
        + `{"event":"contact_support","visitors":4700,"median_delay_seconds":1950,`
        + `"lost":{"late":27265,"disqualified":0,"skipped":0,"stalled":104844}}]}`,
    )
    check_follow_ups(edit owner, handle)
    check_dated_example(edit owner)
  })
}

fn check_follow_ups(edit owner: Connection, handle: Str) {
  late_to_pay = after_drop(with_id(pay_funnel, 3), handle, `,"reason":"late"`)
  owner.send(after_drop(support_funnel, handle) + late_to_pay)
  for _ in 0..2 { _ = receive(edit owner, "accepted") }

  expect_done(
    edit owner,
    `{"type":"done","id":3,"searched":71040,"total":71040,"steps":[`
      + `{"event":"pay","visitors":46338,"median_delay_seconds":1100000}]}`,
  )
  expect_done(
    edit owner,
    `{"type":"done","id":2,"searched":527172,"total":527172,"steps":[`
      + `{"event":"hit_error","visitors":102317,"median_delay_seconds":129000},`
      + `{"event":"contact_support","visitors":3277,"median_delay_seconds":1910,`
      + `"lost":{"late":18698,"disqualified":0,"skipped":0,"stalled":80342}}]}`,
  )
}

// This is README.md's question from a date.
fn check_dated_example(edit client: Connection) {
  client.send(
    `{"op":"funnel","id":4,"from":3888000,"steps":[{"event":"pay","within_seconds":604799}]}` + "\n"
  )
  _ = receive(edit client, "accepted")
  expect_done(
    edit client,
    `{"type":"done","id":4,"searched":1000000,"total":1000000,"steps":[`
      + `{"event":"pay","visitors":12381,"median_delay_seconds":306000}]}`,
  )
}

fn expect_done(edit client: Connection, expected: Str) {
  found = "{receive(edit client, "done").root().json()}"
  if found != expected { panic("expected {expected}, but got {found}") }
}

// Another connection lists the dropouts, and asks before they're known.
fn check_largest_funnel(port: net.Port) {
  with_client(port, owner => with_client(port, other => {
    owner.send(longest_funnel(1))
    handle = "{receive(edit owner, "accepted").at("dropped_out").text()}"
    other.send(members(handle))
    _ = receive(edit other, "accepted")

    done = receive(edit owner, "done")
    entered = done.at("steps").item(0).at("visitors").int()
    completed = done.at("steps").item(15).at("visitors").int()
    if entered != 10_000_000 { panic("everyone visits the site") }

    if count_listed(edit other) != entered - completed {
      panic("the group and the totals disagree")
    }
  }))
}

fn count_lost(done: json.Doc, reason: Str) -> Int {
  var lost = 0
  for step in 1..4 {
    lost += done.at("steps").item(step).at("lost").at(reason).int()
  }

  lost
}

// The longest funnel goes on from the commonest reason, and asks before its group is known.
fn check_largest_follow_up(port: net.Port) {
  with_client(port, owner => with_client(port, other => {
    owner.send(trial_funnel)
    handle = "{receive(edit owner, "accepted").at("dropped_out").text()}"
    other.send(after_drop(longest_funnel(1), handle, `,"reason":"stalled"`))
    _ = receive(edit other, "accepted")

    done = receive(edit owner, "done")
    if receive(edit other, "done").at("searched").int() != count_lost(done, "stalled") {
      panic("the follow-up and the totals disagree")
    }

    for reason in ["late", "disqualified", "skipped", "stalled"] {
      other.send(with_id(members(handle, ",\"reason\":\"{reason}\""), 2))
      _ = receive(edit other, "accepted")
      if count_listed(edit other) != count_lost(done, reason) {
        panic("a wrong group for {reason}")
      }
    }
  }))
}

// The longest funnel begins partway through the records, and those who never enter it are listed.
fn check_largest_dated_funnel(port: net.Port) {
  with_client(port, client => {
    client.send(from_second(longest_funnel(1), 3_888_000))
    outsiders = "{receive(edit client, "accepted").at("stopped_before").item(0).text()}"
    entered = receive(edit client, "done").at("steps").item(0).at("visitors").int()
    if not (0 < entered < 10_000_000) { panic("some visit after that date, and some don't") }

    client.send(with_id(members(outsiders), 2))
    _ = receive(edit client, "accepted")
    if count_listed(edit client) != 10_000_000 - entered {
      panic("the group and the totals disagree")
    }
  })
}

// Each client closes its sending side at once.
fn check_many_clients(port: net.Port) {
  answers = tasks.map_index(100, _ => {
    socket = send_and_close(port, longest_funnel(1))
    var client = client_on(socket)
    _ = receive(edit client, "accepted")
    "{receive(edit client, "done").root().json()}"
  })

  if answers.any(answer => answer != answers[0]) { panic("clients got different answers") }
}

fn main() {
  port = settings.port("PORT") else panic("PORT isn't set")
  with_server(port, [], memory: 256 << 20, () => check_example(port))
  with_server(port, ["--visitors", "10000000"], memory: 256 << 20, () => check_largest_funnel(port))
  with_server(
    port,
    ["--visitors", "10000000"],
    memory: 256 << 20,
    () => check_largest_follow_up(port),
  )
  with_server(
    port,
    ["--visitors", "10000000"],
    memory: 256 << 20,
    () => check_largest_dated_funnel(port),
  )
  with_server(port, ["--visitors", "30000"], memory: 2 << 30, () => check_many_clients(port))
}
