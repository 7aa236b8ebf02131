// How much memory work may take. These are estimates from above, which the scripts in test/ check.
import server/config
import ./protocol
import ./reasons { DropReason }

// For a connection's buffers, besides its stack. They're small while its client sends little at
// once, and reads what it's sent. Otherwise the listener may read 64 KB ahead.
pub const for_small_buffers = 12 << 10
pub const for_large_buffers = 112 << 10

// For the connections that are being accepted or turned away, which have no room of their own.
const for_arrivals = 1 << 20

// Returns whether there's room for this much besides what lasts, such as finished groups and the
// connections' stacks. It's false at 70% of the limit, and the runtime stops tasks from 75%.
pub fn fits(bytes: Int) -> Bool { config.has_memory_for_growth(bytes + for_arrivals) }

// A new call leaves this much beside these funnels, so that a server that's full of calls can still
// talk to newcomers. While a portion is searched, `fits` counts about 1 MB of it twice.
pub fn for_newcomers(funnels: Int) -> Int { min(funnels, 5) * (1 << 20) }

// For the groups that this many funnels are still building.
pub fn for_groups(visitors: Int, funnels: Int, groups: Int) -> Int {
  group_size = visitors / 8

  // While it's built, a group may take twice its size, and its step counts delays.
  building = groups * (2 * group_size + (256 << 10))

  // Each funnel also builds a group for each reason, which is copied with the others.
  by_reason = DropReason.all.size * group_size * (2 * funnels + min(funnels, 1))

  // A funnel's groups are copied as it finishes, which only one does at a time. Each copy is
  // briefly there twice.
  finishing = (min(groups, protocol.max_steps + 1) + min(funnels, 1)) * group_size

  building + by_reason + finishing
}

// For one portion of a funnel. The longest funnel takes about 145 bytes for each visitor.
pub fn for_search(visitors: Int) -> Int { 150 * visitors }

// For one portion of a listing, which takes about half of this once its reply has been built.
pub fn for_listing(members: Int) -> Int { (1 << 10) + 48 * members }
