# Reviews

## 2027-01-09, a second look, at 9cfc872
Four more bugs, and no wrong count. The first three need a tight memory limit. The code hasn't changed since the review below, so its two bugs are still open.

### What was tried
- **Before and after `from`.** 6,000 random requests without it went to this build and to 6abaa68's. Apart from the handles, the replies were the same byte for byte, except that a misspelled `form` now gets a hint. Both builds took as long at 10 million visitors.
- **Memory over time.** Filling up with finished groups, releasing them and filling up again; idle crowds; and listings that arrive one by one and are read late. 60,000 connections that left just after asking for a funnel caused no leak.
- **Timeouts on the real clock.** Half a line beside a running or waiting call, a request split across a 65-second pause, late and slow readers, and closing the sending side after an unfinished line.
- **Many callers.** 300 funnels at once all got the same answer, and a stranger's `history` took half a second at most. A cancel or a reset failed a whole chain across 300 connections. 64 listings at 10 million visitors held up nobody.
- **The rest.** A restart on the same port after a kill, odd options and seeds, values of the wrong JSON type, 2,500 entries in `unless`, portions from 10 to 100,000, and README.md's example as written.

### Bugs
Funnel A is README.md's first funnel.

**1. About 30 unread listings get accepted calls cut off, including other people's.**
- *Input:* start the server with `STET_MEMORY=64M` and `--portion 100000`, and run A to `done`. Open 60 more connections, 50 ms apart. Each sends `{"op":"members","id":1,"group":G,"reason":"late"}`, where G is A's `dropped_out`, and reads only its `accepted`. Once all 60 have asked, each reads its answer.
- *Right answer:* each is answered in full, or refused with `server_full`. NOTES.md's rule 8 accepts a call only if there's memory to answer it.
- *What it did:* all 60 were accepted, and 30 of them were then reset with no `failed` or `goodbye`, in both runs. With `--pause 500ms`, and a second A running on the owner's connection, that connection was reset too, in both runs, although it had been accepted first.
- It also happens with the default portion, and with more memory. These list `stopped_before[0]` of the single step `pay`, 20 ms apart. At 64 MB with the default portion and `"limit":80000`, 175 of 300 accepted listings were reset. At 256 MB with `--portion 100000` and `"limit":100000`, 115 of 200 were. With no `limit` on that group, the extra listings were properly refused.

**2. Connections that send nothing can cut off an accepted funnel.**
- *Input:* start the server with `STET_MEMORY=64M` and `--visitors 10000000`. Send A, and keep reading. After its `accepted`, open 1,600 more connections, and leave them silent.
- *Right answer:* A runs to `done`, by rule 8, and any newcomers that don't fit get a `goodbye` with `server_full`.
- *What it did:* after the `progress` at 9,980,000, A's connection was reset with no `done`, `failed` or `goodbye`. A listing that was waiting for its group failed with `group_canceled`.
- It also happened in all four runs where 1,400 or 1,600 newcomers each asked for one `history` and read it. None was turned away. With 1,200, A finished. This is like bug 1 of the review below, but here nobody floods the server or leaves a reply unread, so check a cure against both.

**3. When finished groups fill the memory, a newcomer gets a panic and a reset.**
- *Input:* start the server with `STET_MEMORY=64M`. On one connection, run A to `done` under new ids until it's refused, which is after 31. Then open 1,040 more connections, one at a time, and keep them open. Each asks for one `history` and reads it.
- *Right answer:* one that doesn't fit gets a `goodbye` with `server_full`, as README.md says.
- *What it did:* after about 1,024, each newcomer was reset with no reply, in all five runs. The log has `Panic … "the shared state can't grow, because the process is near its memory limit"` for each. The owner's connection went on working.

**4. A `from` that's text is accepted if it spells a large number.**
- *Input:* `{"op":"funnel","id":1,"from":"1799452800000000000","steps":[{"event":"pay"}]}`, which has a Unix time in nanoseconds, in quotes.
- *Right answer:* `refused` with `bad_request`. The ticket and README.md both say that of a `from` that's text.
- *What it did:* `accepted`, and then `done` with 0 visitors. It begins at `"9007199254740992"`, and `"9007199254740991"` is refused. The harm is small, since the count is right for that number.

### For the owner to decide
- **A client that reads steadily but slowly is dropped, and loses its groups.** NOTES.md says that reading a little each minute is enough. One that read a long listing at 1 KB a second was reset after 130 seconds, and one at 8 KB a second was still connected after 200. That's how the server library measures reading, so it isn't counted as a bug.
- **A stray space after a request's newline ends the connection a minute later, even while its call is waiting.** It counts as stopping partway through a request, so the client gets a `goodbye` with `idle`, and no answer.

## 2027-01-09, at 86cc6e6
Two bugs, and no wrong count.

### What was tried
- **Answers.** About 48,000 random funnels on four seeds, with `from`, `reason`, limits at their last second, and `after_drop` chains up to 7 deep. Every partial total, final total and listing agreed with a separate model built from `history` replies.
- **Requests.** About 70 odd lines: extreme numbers, repeated fields, bad UTF-8, deep nesting, altered handles and the 16 KB edge. Only bug 2 came of them.
- **Several callers.** For a minute, 16 clients built on each other's unfinished groups while canceling, releasing and disconnecting. No call of the 14,000 was left waiting or got a wrong total. A stranger couldn't cancel or release, and a shutdown in mid-search told every client.
- **Sizes.** From 0 to 10 million visitors, a chain of 63 `after_drop` funnels at 10 million (99 s in all, 243 MB), and memory limits from 32 MB up.

### Bugs
**1. Other clients' `history` requests can cut off an accepted funnel when memory is short.**
- *Input:* start the server with `STET_MEMORY=64M` and `--visitors 10000000`. Send README.md's first funnel on one connection, and keep reading. After its `accepted`, open 400 more connections. Each sends `{"op":"history","id":N,"visitor":N}` for N from 0 to 9999, and doesn't read yet.
- *Right answer:* the funnel runs to `done`, and the newcomers are slowed or turned away. NOTES.md's rule 8 accepts a call only if there's memory to answer it in full, and a slow reader should hold up only its own calls and those that wait for its groups.
- *What it did:* within 2 seconds, at 1,280,000 searched, the funnel's connection was reset with no `done`, `failed` or `goodbye`. The log says `task stopped: Memory`.
- It happened in all four such runs at the default million visitors with `--pause 200ms` (one had 20,000 requests each), and at 256 MB with 1,600 connections. The funnel finished with 200 connections at 64 MB, with 400 at 1 GB, or when the clients read as they sent.

**2. A request that begins with a byte order mark is accepted, and then never answered.**
- *Input:* the bytes `EF BB BF`, then `{"op":"funnel","id":1,"steps":[{"event":"pay"}]}` and a newline. Some editors and stream writers put that mark before their first line of UTF-8.
- *Right answer:* `refused`, since NOTES.md says that a line that doesn't begin with `{` is refused and ends the connection. If the mark is to be allowed, then `accepted` has to be followed by `done`.
- *What it did:* it sent `accepted` with handles, and closed the connection with no `refused`, `done`, `failed` or `goodbye`. A `history` with the mark is answered, and then the connection is closed too.

### For the owner to decide
NOTES.md names each of these. They were tried, and could hurt a user.
- **`from` with `after_drop` counts from `from`, even when the last step came later.** With 6,000 visitors, ask the ticket's funnel A's `dropped_out` for `visit_site` within 604800 seconds, with `after_drop`. It counts 1198. Adding `"from":0`, which hides no event, makes it 36.
- **Groups go an hour after their owner's last request, even while in use.** On the simulated clock, a group that another connection listed at 59 minutes was unknown at 61. An 80-minute funnel lost its groups as soon as it was `done`.
- **One connection can use up the room for funnels.** At 256 MB, one client's 18 long funnels got another's funnels refused.
- **A slow reader holds up other people's calls.** With `--portion 20`, an owner who read 40 replies a second had got through 12% of the search after 150 seconds, and another client's call was still waiting. An owner who read nothing was dropped after a minute, and the waiting call failed.
- **A waiting client that disconnects isn't noticed until its wait ends.** A call that waited for that client's groups failed 20 seconds later, when the first funnel finished.
- **One handle gives away its funnel's other groups.** Changing a handle's `.3` to `.0` listed those who never entered.
