# Notes

## Open questions
- **Does a disqualifying event erase the steps before it?** Here it doesn't. It stops the attempt from going further, so someone who creates a project, cancels and then pays counts as having created a project. It has no effect before an attempt's first step or after its last.
- **Did someone who never took the first step drop out?** Here they didn't, since they never entered. They get a group of their own.
- **Which attempt gives the delays, when several go equally far?** Here it's the one that gets there first. Of those that end on the same event, it's the one whose earlier steps are latest.
- **How long does a group last?** Here, until the connection that made it releases it or ends. Nothing is saved. Only that connection's own requests keep it open, so a call that takes over an hour loses its groups as soon as it's done. The hour could count from the last reply instead.
- **Who may ask?** Here, anyone who can reach the port, since the data is made up. There's no quota of memory, so one connection's funnels can get everyone else refused. With 256 MB, about 20 long ones do.
- **Should a client that closes its connection while it waits be noticed at once?** Here it's taken for one that has closed only its sending side, until the server next writes to it. So calls that wait for its groups only fail after the group that it was waiting for is complete. Noticing sooner needs a heartbeat reply, or no more answers for half-closed clients.
- **Should a slow reader hold up other people's calls?** Here it holds up those that wait for its groups, for as long as it reads a little each minute. The server could skip its `progress` replies instead.
- **May one handle give away a funnel's other groups?** Here it does, since they share a token. Each could have its own.

## Rules that must always hold
1. A visitor counts once, by their furthest valid attempt.
2. An attempt counts only if its steps come in order, within the time limits, with no disqualifying event between them. One event never satisfies two steps.
3. No step has more visitors than the one before, even in a partial total.
4. A group holds exactly the visitors who dropped out there.
5. A call that uses an unfinished group waits for its full membership, and never answers from part of it.
6. If that group is canceled, the call fails, and so does every call that waits on it in turn. None is left waiting.
7. Nobody else can cancel my call, or release my groups.
8. A call is accepted only if there's memory to answer it in full.

## Other rules
- A time limit includes its last second, and events in the same second count in the order that the history lists them.
- An event that's in `unless` doesn't disqualify an attempt that uses it as a step.
- The first step has no median delay, and nor does a step that nobody reached. Of two middle delays, the median is the shorter.
- Releasing a finished group doesn't affect calls that were already accepted.
- A connection's running calls take turns, a portion each. Requests that have arrived go first, but at most 100 lines are read between turns. Under `--pause`, its next request is read when the pause ends.
- A client that reads slowly holds up its own calls. After a minute without reading what's sent, it's dropped.
- A client that closes only its sending side still gets its answers. A last request with no newline is ignored.
- A connection with no unfinished call is closed an hour after its last request. One that stops partway through a request gets a minute.
- Blank lines are ignored, and unknown fields are refused. A `group`, `within_seconds` or `limit` of `null` counts as left out. A line that doesn't begin with `{` is refused, and ends the connection.
- A funnel or a listing is refused with `server_full` unless there's memory for it and for all unfinished calls. A connection with such calls needs room for a portion, which is 3 MB by default, so a smaller `--portion` lets more of them in.
