# Notes

## Open questions
None.

## Rules that must always hold
1. A visitor counts once, by their furthest valid attempt.
2. An attempt counts only if its steps come in order, within the time limits, with no disqualifying event between them. One event never satisfies two steps.
3. No step has more visitors than the one before, even in a partial total.
4. A group holds exactly the visitors who dropped out there.
5. A call that uses an unfinished group waits for its full membership, and never answers from part of it.
6. If that group is canceled, the call fails, and so does every call that waits on it in turn. None is left waiting.
7. Nobody else can cancel my call, or release my groups.
8. A call is accepted only if there's memory to answer it in full.
9. Every dropout has exactly one reason. In every total, even a partial one, a step's `lost` adds up to the visitors of the step before, less its own.
10. A group narrowed to a reason holds exactly the visitors who were counted under it.
11. With `after_drop`, no event at or before a member's last step ever satisfies a step or disqualifies an attempt.
12. With `from`, no event before that second ever satisfies a step or disqualifies an attempt.
13. A line that ends its connection is never carried out.
14. A call that's accepted is answered in full to a client that keeps reading, whatever other connections do, unless it's canceled, the group that it waits for is canceled, or the server shuts down.

## Other rules
- A time limit includes its last second, and events in the same second count in the order that the history lists them.
- An event that's in `unless` doesn't disqualify an attempt that uses it as a step.
- A disqualifying event stops an attempt from going further, and doesn't erase the steps before it. So someone who creates a project, cancels and then pays counts as having created a project. It has no effect before an attempt's first step, unless that step lists it under `from` or `after_drop`, or after the funnel's last.
- Someone who never took the first step didn't drop out, and has no reason. They're in a group of their own.
- Of attempts that go equally far, the one that gets there first gives the delays, the last step and the reason. Of those that end on the same event, it's the one whose earlier steps are latest.
- An event only gives the reason `disqualified` if it's within both the funnel's time limit and the next step's. A later one may still give `skipped`.
- With `after_drop`, a member's last step is the one in the funnel that made the group, however that funnel was asked. A first step never has `lost`.
- An event in the very second of `from` can be the first step, or be in that step's `unless` and keep the visitor from entering.
- With both `from` and `after_drop`, the first step's delay and time limit count from `from`, which makes them a week of the calendar. So that limit can run out before a member's last step.
- `members` refuses `from` and `after_drop` whatever their values, even `null` or `false`.
- A `reason` or `after_drop` that's out of place is a `bad_request`, even if the group is unknown or the id is in use.
- The first step has no median delay without `from` or `after_drop`, and nor does a step that nobody reached. Of two middle delays, the median is the shorter.
- A group lasts until the connection that made it releases it or ends. Nothing is saved.
- Releasing a finished group doesn't affect calls that were already accepted.
- A connection's running calls take turns, a portion each. Requests that have arrived go first, but at most 100 lines are read between turns. Under `--pause`, its next request is read when the pause ends.
- A client that reads slowly holds up its own calls. After a minute in which it isn't seen to read, it's dropped.
- A client that closes only its sending side still gets its answers. Whatever follows its last newline then counts as a line like any other.
- A connection with no unfinished call is closed an hour after its last request. One that stops partway through a request gets a minute.
- Blank lines are ignored, and unknown fields are refused. A `group`, `within_seconds` or `limit` of `null` counts as left out. A line that doesn't begin with `{`, after any blank space, is refused and ends the connection. A byte order mark isn't blank space.
- When a client's input ends its connection, nothing more of it is read, not even a `cancel`. Its accepted calls are answered first, and any `goodbye` comes last.
- A funnel or a listing is refused with `server_full` unless there's memory for it, for all unfinished calls and for all connections. A connection with such calls needs room for a portion until it has read the last one. By default that's 3 MB for a funnel and up to 1 MB for a listing, so a smaller `--portion` or `limit` lets more of them in.
- A newcomer gets a `goodbye` with `server_full` unless there's about 20 KB for it. Each new call leaves a little spare for newcomers.
- A connection needs 100 KB more to send over 2 KB at once, or to go on asking with over 32 KB unread, until it has been quiet for two seconds. Without that room it gets the same `goodbye`. It always has the room while it has an unfinished call, or over about 100 KB of groups.

## Limits
- Anyone who can reach the port may ask, since the data is made up. There's no quota of memory, so one connection's funnels can get everyone else refused. With 256 MB, about 17 long ones do, or 2 at 10 million visitors. So can a large crowd, and a smaller one that sends a lot or doesn't read.
- A question with `after_drop` goes through each earlier funnel of its chain again, so it takes longer for each member the deeper it is.
- Only a connection's own requests keep it open, so a call that takes over an hour loses its groups as soon as it's done.
- A client that closes its connection while it waits is taken for one that has closed only its sending side, until the server next writes to it. So calls that wait for its groups only fail after the group that it was waiting for is complete.
- A slow reader holds up other people's calls that wait for its groups, for as long as it reads enough to stay connected.
- One handle gives away its funnel's other groups, since they share a token.
