# Signup Funnel Questions

This server answers a marketing team's questions about where visitors drop out. You give it a *funnel*, which is a list of steps in order, such as starting a trial, creating a project and paying. It counts how many visitors reach each step, and says how long they took and why the rest stopped. Those who dropped out become a *group*, which you can list or ask further questions about, even before the first answer is complete.

The visitors' histories are made up, and nothing is saved. Clients talk to the server over TCP, in lines of JSON.

## Asking your first question
The server runs until it's stopped, so it needs a terminal of its own, or to run in the background. These commands build it and start it in the background. Run them in bash, from the top of the project:

```bash
stet build
tmp/main --listen 127.0.0.1:7000 &
sleep 1  # It's ready once it prints "listening on 127.0.0.1:7000".
```

The next commands ask three questions, and send the later two while the first is still being answered:
1. How many trial users create a project, invite someone and then pay, all within a week and without canceling? Why did the others drop out?
2. How many of those dropouts hit an error after their last step, and then contacted support within the hour?
3. How many of those who were late went on to pay?

```bash
exec 3<>/dev/tcp/127.0.0.1/7000
echo '{"op":"funnel","id":1,"within_seconds":604800,"unless":["cancel_trial"],"steps":[{"event":"start_trial"},{"event":"create_project"},{"event":"invite_teammate"},{"event":"pay"}]}' >&3
read -r accepted <&3
group=$(cut -d'"' -f10 <<<"$accepted")  # its "dropped_out"
echo '{"op":"funnel","id":2,"group":"'$group'","after_drop":true,"steps":[{"event":"hit_error"},{"event":"contact_support","within_seconds":3600}]}' >&3
echo '{"op":"funnel","id":3,"group":"'$group'","reason":"late","after_drop":true,"steps":[{"event":"pay"}]}' >&3
grep -m3 '"done"' <&3
```

The server streams partial totals as it searches, and `grep` keeps only the three final answers:

```json
{"type":"done","id":1,"searched":1000000,"total":1000000,"steps":[{"event":"start_trial","visitors":599634},{"event":"create_project","visitors":368817,"median_delay_seconds":1990,"lost":{"late":24838,"disqualified":40452,"skipped":4880,"stalled":160647}},{"event":"invite_teammate","visitors":187117,"median_delay_seconds":32500,"lost":{"late":21306,"disqualified":22478,"skipped":18132,"stalled":119784}},{"event":"pay","visitors":72462,"median_delay_seconds":198000,"lost":{"late":24896,"disqualified":9096,"skipped":0,"stalled":80663}}]}
{"type":"done","id":3,"searched":71040,"total":71040,"steps":[{"event":"pay","visitors":46338,"median_delay_seconds":1100000}]}
{"type":"done","id":2,"searched":527172,"total":527172,"steps":[{"event":"hit_error","visitors":102317,"median_delay_seconds":129000},{"event":"contact_support","visitors":3277,"median_delay_seconds":1910,"lost":{"late":18698,"disqualified":0,"skipped":0,"stalled":80342}}]}
```

The first says that 599,634 of a million visitors started a trial, and 72,462 of them got all the way to paying. When you've finished, close the connection and stop the server:

```bash
exec 3>&-
kill $!
```

## Options
| Option | Default | What it does |
|-|-|-|
| `--listen` | It's required | It sets the address and port that clients connect to. |
| `--visitors` | 1000000 | It sets how many visitors to make up, from 0 to 10 million. A million take under a second to search. |
| `--seed` | 1 | It picks the histories. The same seed always gives the same ones. |
| `--portion` | 20000 | It sets how many visitors a call goes through between replies, from 1 to 100,000. |
| `--pause` | 0s | It adds a wait between portions, such as `1s`, so that you can follow a call by eye. |

If an option is missing or out of range, the server names it on standard error and exits with 2. If it can't listen, it exits with 1. SIGTERM shuts it down, and it exits with 0.

## The protocol
Each line is one JSON object. A request has an `op`, and an integer `id` of your choice. A reply has a `type`, and that `id`. A funnel or a listing of members is a *call*, which gets several replies. You needn't wait for one call to end before you send the next.

| `op` | Fields (`?` is optional) | Replies |
|-|-|-|
| `funnel` | `steps`, `within_seconds`?, `unless`?, `from`?, `group`?, `reason`?, `after_drop`? | `accepted` with its handles, `progress` with the totals so far after each portion, and `done` after the last |
| `members` | `group`, `reason`?, `limit`? | `accepted`, and then `members` with the group's `total` and a portion of its `visitors`, until `more` is false |
| `history` | `visitor`, numbered from 0 | `history` with its `events`, each an `event` and the second it happened `at` |
| `cancel` | the `id` is an unfinished call's | `canceled`, which is that call's last reply |
| `release` | the `id` is a finished funnel's | `released`, which frees its id and its groups |

A request has at most 16 KB, and a funnel at most 16 steps. A connection has at most 64 calls, counting finished funnels that it hasn't released.

Write numbers without quotes. Text in a number field is a `bad_request`, with one exception: a whole number of 2^53 (9007199254740992) or more is accepted in quotes, if it's in the field's range. That goes for `from`, `within_seconds`, `limit`, `visitor` and `id`, and also for an `id` of -2^53 or less.

### Funnels
Each step has an `event`, which is `visit_site`, `view_pricing`, `start_trial`, `create_project`, `invite_teammate`, `hit_error`, `contact_support`, `cancel_trial` or `pay`. A visitor may make several attempts at the steps, and counts once, by the one that goes furthest.

`within_seconds` is a time limit, and `unless` lists events that disqualify an attempt from going further. On the funnel, they apply from the first step on. On a step after the first, they apply since the step before. A step's `median_delay_seconds` is also since the step before, and is rounded down to three significant digits.

### Groups
A *handle* is a group's name, and `accepted` has two kinds. `dropped_out` is those who took the first step but not the last. `stopped_before[n]` is those who took exactly n steps, so `stopped_before[0]` never entered.

Any connection can use a handle as a `group` at once. Its call waits until the group is complete, and ends with `failed` and the code `group_canceled` if the group's call is canceled, fails or loses its connection first. A group lasts until it's released, or the connection that made it ends.

### Why they dropped out
A dropout's *last step* is the last step of the attempt that gives their delays. Their reason comes from the first event after it that fits one of these, and from the first that it fits:
- They're `late` if it's the next step's event, which came too late.
- They're `disqualified` if it's in the funnel's `unless` or the next step's, and the next step would still have been in time by both the funnel's limit and its own.
- They've `skipped` if it's the event of a step beyond the next one.

If no event fits, they've `stalled`. Someone who never entered didn't drop out, and has no reason.

Each step but the first has `lost`, which counts by reason those who reached the step before but not this one. A `reason` beside a `group` narrows the group, and its `total`, to those who had that reason in the funnel that made it.

### What they did next
With `"after_drop":true`, a funnel sees only the events after each member's last step in the funnel that made its `group`, however that funnel was asked. Its first step then has a `median_delay_seconds`, and may have `within_seconds` and `unless`, all since that last step. Its own groups work like any others, to any depth, even after the earlier funnels are released. Without `after_drop` or `from`, a funnel searches whole histories.

`reason` and `"after_drop":true` are a `bad_request` with no `group`, or with `stopped_before[0]`. A `null` in either, or `"after_drop":false`, counts as left out.

### Starting from a date
`from` is a whole second, counted as `at` is in a `history`. The funnel sees the events at or after it, and none before. Its first step then has a `median_delay_seconds`, and may have `within_seconds` and `unless`, all since `from`. The funnel's own limit and `unless` still apply from its first step on. So a limit of 604799 on the first step picks one week's entrants, whose later steps may fall after that week. This asks who paid in the week after a campaign went out on day 45:

```json
{"op":"funnel","id":4,"from":3888000,"steps":[{"event":"pay","within_seconds":604799}]}
```
```json
{"type":"done","id":4,"searched":1000000,"total":1000000,"steps":[{"event":"pay","visitors":12381,"median_delay_seconds":306000}]}
```

- `from` works with or without `group`, `reason` and `after_drop`. `total` doesn't change, and anyone who doesn't enter is in `stopped_before[0]`.
- With `after_drop` too, the funnel sees only the events that are both at or after `from` and after the member's last step. The first step's delay and time limit count from `from`, even if that last step came later, so the limit can run out before it.
- A question about the funnel's groups doesn't inherit `from`. With `after_drop`, it goes on from this funnel's last step.
- 0 is a date like any other, and `null` counts as left out. A `from` that's negative or a fraction is a `bad_request`. So is text, except for a whole number of 2^53 or more in quotes.

### Errors
An error has a `code` and a `message`.
- `refused` means that the request changed nothing. Its code is `bad_request`, `id_in_use`, `too_many_calls`, `server_full`, `unknown_group`, `unknown_visitor`, `nothing_to_cancel` or `nothing_to_release`.
- `failed` ends a call that was accepted. Its code is `group_canceled`.
- `goodbye` ends the connection. Its code is `shutting_down`, `server_full`, `idle` or `line_too_long`.

## What's proved
The proofs cover the code that searches, counts and keeps track of groups. **Carrying a request to that code, and its answer back to the client, is only tested.** No proof says that a call is ever answered, or that the server can't panic.

**Counting**
- A visitor's attempt is valid: its steps are in order, in time and not disqualified, and no event satisfies two of them.
- No valid attempt goes further. Of those that go as far, the one that finishes first is used, and then the one that starts last. If that still leaves a choice of steps in between, the choice is only tested, and it can affect the median delays.
- Every total, even a partial one, counts each member searched so far exactly once, by that attempt, and nobody else. No step has more visitors than the one before.
- Each `progress` or `done` has its own call's counts and `searched`, after one more portion or all that was left.
- A step's median delay is the rounded median, over exactly those who reached it, of the time since their previous step. The first step's is since `from`, or else with `after_drop` since their last step.
- A funnel's groups hold exactly those who dropped out there. They're ready only when the whole search is over, which is when the call is `done`.

**Reasons**
- Every dropout has one reason, by the rule above, and nobody else has any. Someone who's `late` did take the next step's event after time had run out.
- In every total, even a partial one, each step after the first has `lost`. It counts that step's dropouts by their reasons, and adds up to the visitors of the step before, less its own.
- A group narrowed to a reason holds exactly those of the group who were counted under it.

**Which events a funnel sees**
- With `after_drop`, it doesn't see a member's last step in the funnel that made the group, or any event before it.
- With `from`, it doesn't see any event before that second.
- It sees every other event. One that it doesn't see never satisfies a step or disqualifies an attempt.
- With `from`, the first step's time limit counts from that second, and its `unless` applies to the events that the funnel sees.

**Asking and waiting**
- A funnel searches with the steps, time limits, `unless`, `from`, `group`, `reason` and `after_drop` that it was given. A listing uses the `group` and `reason` that it was given.
- A call never starts on part of a group. It starts on the whole of the group that its handle names, narrowed to any `reason`.
- When a group is finished or canceled, or its connection is cleaned up, a notice is left for every open connection that's on its waiting list. Finishing or canceling a group loses no earlier notice.
- When a connection acts on a notice, all of its calls that wait for that funnel start, or all fail if the funnel was canceled. Its other calls go on waiting. A call that fails cancels its own groups in turn.
- Canceling one waiting call doesn't take away another's place on a waiting list, or its notice.

**Connections**
- A line that doesn't begin with `{`, after any blank space, is never read as a request. That only such a line ends the connection in this way is only tested.
- Taking a turn doesn't change the room that's kept for a connection until its output has been flushed. That the room is enough is only tested.

**Ownership**
- A funnel's groups belong to one call of one connection.
- A `cancel` or `release` can remove only the groups of the call that it names, on its own connection. Cleaning up a connection removes all of its groups, and no others.
- The server tells connections apart by number, and never gives two open ones the same. That each goes on using its own number, even when it's cleaned up, is only tested.

## What's only tested
- **It's only tested that no call is left waiting.** That takes waking a connection, acting on each notice, giving every call its turns, and cleaning up a lost connection. src/session.tests runs three connections in generated orders against a plain list of calls, and the tests in src/scenes/ run the whole server.
- **It's only tested that `cancel` and `release` take effect,** and that a canceled wait leaves no notice behind.
- **It's only tested that the handles in `accepted` lead to that call's groups.** Whole answers are compared with src/plain.tests, which tries every attempt and shares no logic with the search.
- It's proved that each connection is handed the server's `--seed`, `--visitors`, `--portion` and `--pause`, but only tested that its searches use them.
- Tests alone check a reply's `total`, narrowed or not, the listing of members, which refusal a request gets, and that handles are unpredictable.
- They also check how requests are read and replies are spelled, the limits and timeouts, and that accepted calls are answered however a client's input ends. test/last_line.stet cuts a conversation at every byte, and test/start_and_stop.stet tries bad options and a shutdown. test/run.stet runs the examples above and the largest sizes on the built server.
- The room that's kept in memory is an estimate, which src/room.stet works out. test/memory.stet finds the least memory that accepts each kind of call, and checks that every accepted call is then answered in full. test/listings.stet does that with late readers, and test/crowds.stet and test/every_crowd.stet with crowds. test/full.stet checks who's let in.
- A test checks that a chain of `after_drop` funnels stops taking more memory once it's deeper than any history is long.
- The made-up histories are only tested. The proofs hold for whatever those are.

To check all of this, run `stet prove --thorough`, and then `stet test --thorough --scripts`.

## What's checked at run time
A request's fields are checked as it's read. Indexes, sums, a token being new, a handle fitting its funnel, and `stopped_before[0]` having no `reason` or `after_drop` are proved or else checked where they're used, and a check that fails ends only that connection.

## How a connection ends
- If you close your sending side, you still get your answers. Whatever follows your last newline then counts as a line like any other.
- A line that doesn't begin with `{`, after any blank space, is refused and ends the connection once your earlier calls are answered. A byte order mark isn't blank space.
- A connection with no unfinished call gets a `goodbye` with `idle` an hour after its last request. One that stops partway through a request gets a minute.
- Of the goodbyes, only `shutting_down` cuts off accepted calls. The others come last, after their answers.
- A client that reads slowly holds up its own calls, and it's dropped after a minute in which it isn't seen to read. Reading is seen in steps of up to 360 KB, so one that reads less than that in a minute may be dropped.

## When memory is short
The limit is `STET_MEMORY`, as in `STET_MEMORY=256M`, or else the container's or the machine's. Room is kept for every accepted call until its last reply is sent, and for every connection. Whatever doesn't fit is told `server_full`: a call is `refused`, and a newcomer gets a `goodbye`. So may a client with no unfinished call that sends over 2 KB at once, or keeps asking without reading.

So other connections don't cost a reading client its call. These are the limits of that:
- **A connection that the server ends may lose replies that are still on their way, if its client is still sending.** The server waits two seconds for the client to stop, but for at most one connection for every 1.25 MB of the limit at a time. In a larger crowd of closing connections, it closes at once, which resets a client that's still sending.
- If very many newcomers are turned away at the same moment, some may be reset with no `goodbye`. Nothing of theirs was accepted.
- The limit doesn't count the system's buffers for sockets, which a crowd that doesn't read can fill. In a container, set `STET_MEMORY` well below the container's own limit.
- The estimates suit an optimized build, such as `stet build` makes. An unoptimized one takes more for each connection, so a flood of requests can cut off an accepted call there.

## Other limits
- Anyone who can reach the port may ask, since the data is made up. One handle gives away its funnel's other groups, since they share a token.
- There's no quota of memory, so one connection's funnels can get everyone else refused. With 256 MB, about 17 long ones do, or 2 at 10 million visitors. So can a large crowd, and a smaller one that sends a lot or doesn't read.
- A call that waits for another connection's group goes at that connection's pace. So a slow reader holds it up for as long as it reads enough to stay connected, and the call fails if that reader is dropped.
- A client that closes its connection while it waits is taken for one that has closed only its sending side, until the server next writes to it. So calls that wait for its groups only fail after the group that it was waiting for is complete.
- Only a connection's own requests keep it open, so a call that takes over an hour loses its groups as soon as it's done.
- A question with `after_drop` goes through each earlier funnel of its chain again, so it takes longer for each member the deeper it is.
