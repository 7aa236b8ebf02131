# Reviews

## 2027-01-09, at 86cc6e6
Two bugs, and no wrong count.

### What was tried
- **Answers.** About 48,000 random funnels on four seeds, with `from`, `reason`, limits at their last second, and `after_drop` chains up to 7 deep. Every partial total, final total and listing agreed with a separate model built from `history` replies.
- **Requests.** About 70 odd lines: extreme numbers, repeated fields, bad UTF-8, deep nesting, altered handles and the 16 KB edge. Only bug 2 came of them.
- **Several callers.** For a minute, 16 clients built on each other's unfinished groups while canceling, releasing and disconnecting. No call of the 14,000 was left waiting or got a wrong total. A stranger couldn't cancel or release, and a shutdown in mid-search told every client.
- **Sizes.** From 0 to 10 million visitors, a chain of 63 `after_drop` funnels at 10 million (99 s in all, 243 MB), and memory limits from 32 MB up.

### Bugs
**1. Other clients' `history` requests can cut off an accepted funnel when memory is short.**
- *Input:* start the server with `STET_MEMORY=64M` and `--visitors 10000000`. Send README.md's first funnel on one connection, and keep reading. After its `accepted`, open 400 more connections. Each sends `{"op":"history","id":N,"visitor":N}` for N from 0 to 9999, and doesn't read yet.
- *Right answer:* the funnel runs to `done`, and the newcomers are slowed or turned away. NOTES.md's rule 8 accepts a call only if there's memory to answer it in full, and a slow reader should hold up only its own calls and those that wait for its groups.
- *What it did:* within 2 seconds, at 1,280,000 searched, the funnel's connection was reset with no `done`, `failed` or `goodbye`. The log says `task stopped: Memory`.
- It happened in all four such runs at the default million visitors with `--pause 200ms` (one had 20,000 requests each), and at 256 MB with 1,600 connections. The funnel finished with 200 connections at 64 MB, with 400 at 1 GB, or when the clients read as they sent.

**2. A request that begins with a byte order mark is accepted, and then never answered.**
- *Input:* the bytes `EF BB BF`, then `{"op":"funnel","id":1,"steps":[{"event":"pay"}]}` and a newline. Some editors and stream writers put that mark before their first line of UTF-8.
- *Right answer:* `refused`, since NOTES.md says that a line that doesn't begin with `{` is refused and ends the connection. If the mark is to be allowed, then `accepted` has to be followed by `done`.
- *What it did:* it sent `accepted` with handles, and closed the connection with no `refused`, `done`, `failed` or `goodbye`. A `history` with the mark is answered, and then the connection is closed too.

### For the owner to decide
NOTES.md names each of these. They were tried, and could hurt a user.
- **`from` with `after_drop` counts from `from`, even when the last step came later.** With 6,000 visitors, ask the ticket's funnel A's `dropped_out` for `visit_site` within 604800 seconds, with `after_drop`. It counts 1198. Adding `"from":0`, which hides no event, makes it 36.
- **Groups go an hour after their owner's last request, even while in use.** On the simulated clock, a group that another connection listed at 59 minutes was unknown at 61. An 80-minute funnel lost its groups as soon as it was `done`.
- **One connection can use up the room for funnels.** At 256 MB, one client's 18 long funnels got another's funnels refused.
- **A slow reader holds up other people's calls.** With `--portion 20`, an owner who read 40 replies a second had got through 12% of the search after 150 seconds, and another client's call was still waiting. An owner who read nothing was dropped after a minute, and the waiting call failed.
- **A waiting client that disconnects isn't noticed until its wait ends.** A call that waited for that client's groups failed 20 seconds later, when the first funnel finished.
- **One handle gives away its funnel's other groups.** Changing a handle's `.3` to `.0` listed those who never entered.
