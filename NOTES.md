# Notes

## Open questions
None.

## Rules that must always hold
1. A visitor counts once, by their furthest valid attempt.
2. An attempt counts only if its steps come in order, within the time limits, with no disqualifying event between them. One event never satisfies two steps.
3. An event that a funnel doesn't see never satisfies a step or disqualifies an attempt. With `after_drop`, that's any at or before a member's last step, and with `from`, any before that second.
4. Every dropout has exactly one reason. In every total, even a partial one, no step has more visitors than the one before, and its `lost` adds up to the difference.
5. A group holds exactly the visitors who dropped out there. Narrowed to a reason, it holds exactly those of them who were counted under it.
6. A call that uses an unfinished group waits for its full membership, and never answers from part of it.
7. If that group is canceled, the call fails, and so does every call that waits on it in turn. None is left waiting.
8. Nobody else can cancel my call, or release my groups.
9. A call is accepted only if there's memory to answer it in full. It's then answered in full to a client that keeps reading, whatever other connections do, unless it's canceled, the group that it waits for is canceled, or the server shuts down.
10. A line that ends its connection is never carried out.

## Other rules
These are the ones that neither SPEC.md nor README.md gives.

### Counting
- A time limit includes its last second, and events in the same second count in the order that the history lists them.
- An event that's in `unless` doesn't disqualify an attempt that uses it as a step.
- A disqualifying event doesn't erase the steps before it, and has no effect after the funnel's last. So someone who creates a project, cancels and then pays counts as having created a project.
- Of attempts that go equally far and end on the same event, the one whose earlier steps are latest gives the delays and the reason.
- A step that nobody reached has no median delay, and nor does the first step without `from` or `after_drop`. Of two middle delays, the median is the shorter.

### Requests
- Blank lines are ignored, and unknown fields are refused.
- A `group`, `within_seconds` or `limit` of `null` counts as left out, but an `unless` of `null` is refused.
- `members` refuses `from` and `after_drop` whatever their values, even `null` or `false`.
- A `reason` or `after_drop` that's out of place is a `bad_request`, even if the group is unknown or the id is in use. `id_in_use` comes before `unknown_group`.
- A finished listing keeps nothing, so its id is free at once.
- Releasing a finished group doesn't affect calls that were already accepted.
- A connection's running calls take turns, a portion each. Requests that have arrived go first, but at most 100 lines are read between turns. Under `--pause`, its next request is read when the pause ends.
- When a client's input ends its connection, nothing more of it is read, not even a `cancel`.

### What fits in memory
- A connection with unfinished calls needs room for a portion until it has read the last one. By default that's 3 MB for a funnel and up to 1 MB for a listing, so a smaller `--portion` or `limit` lets more of them in.
- A newcomer needs about 20 KB. Each new call leaves a little spare for newcomers.
- A connection needs 100 KB more to send over 2 KB at once, or to go on asking with over 32 KB unread, until it has been quiet for two seconds.
- It always has that room while it has an unfinished call, or while the number of its finished, unreleased funnels times `--visitors` is at least 114,688. So one funnel is enough by default, and it takes 20 at 6,000 visitors, whatever their groups hold.
