# Notes

## Open questions
- **Does a disqualifying event erase the steps before it?** Here it doesn't. It stops the attempt from going further, so someone who creates a project, cancels and then pays counts as having created a project. It has no effect before an attempt's first step or after its last.
- **Did someone who never took the first step drop out?** Here they didn't, since they never entered. They get a group of their own.
- **Which attempt gives the delays, when several go equally far?** Here it's the one that gets there first. Of those that end on the same event, it's the one whose earlier steps are latest.
- **How long does a group last?** Here, until the connection that made it releases it or ends. Nothing is saved.
- **Who may ask?** Here, anyone who can reach the port, since the data is made up.

## Rules that must always hold
1. A visitor counts once, by their furthest valid attempt.
2. An attempt counts only if its steps come in order, within the time limits, with no disqualifying event between them. One event never satisfies two steps.
3. No step has more visitors than the one before, even in a partial total.
4. A group holds exactly the visitors who dropped out there.
5. A call that uses an unfinished group waits for its full membership, and never answers from part of it.
6. If that group is canceled, the call fails, and so does every call that waits on it in turn. None is left waiting.
7. Nobody else can cancel my call, or release my groups.
8. A call that's accepted isn't cut off for lack of memory.

## Other rules
- A time limit includes its last second, and events in the same second count in the order that the history lists them.
- An event that's in `unless` doesn't disqualify an attempt that uses it as a step.
- The first step has no median delay, and nor does a step that nobody reached. Of two middle delays, the median is the shorter.
- Whoever has one of a funnel's handles can work out its others.
- Releasing a finished group doesn't affect calls that were already accepted.
- A connection's running calls take turns, a portion each. Requests that have arrived go first, but at most 100 lines are read between turns. Under `--pause`, its next request is read when the pause ends.
- A client that reads slowly holds up its own calls, and those that wait for its groups. After a minute without reading what's sent, it's dropped.
- A client that closes only its sending side still gets its answers. So a lost connection may only be noticed when the server next writes to it.
- A connection with no unfinished call is closed an hour after its last request. One that stops partway through a request gets a minute.
- Blank lines are ignored, and unknown fields are refused. A line that doesn't begin with `{` is refused, and ends the connection.
- A funnel or a listing is refused with `server_full` unless there's memory for it and for all unfinished calls. A connection with such calls needs room for a portion, which is 3 MB by default, so a smaller `--portion` lets more of them in.
