// How much memory work may take. These are estimates from above, which the scripts in test/ check.
import ./protocol
import ./reasons { DropReason }

// For the groups that this many funnels are still building.
pub fn for_groups(visitors: Int, funnels: Int, groups: Int) -> Int {
  group_size = visitors / 8

  // While it's built, a group may take twice its size, and its step counts delays.
  building = groups * (2 * group_size + (256 << 10))

  // Each funnel also builds a group for each reason, which is copied with the others.
  by_reason = DropReason.all.size * group_size * (2 * funnels + min(funnels, 1))

  // A funnel's groups are copied as it finishes, which only one does at a time.
  finishing = min(groups, protocol.max_steps + 1) * group_size

  building + by_reason + finishing
}

// For one portion of a funnel. The longest funnel takes about 145 bytes for each visitor.
pub fn for_search(visitors: Int) -> Int { 150 * visitors }

// For one portion of a listing, which takes about half of this once its reply has been built.
pub fn for_listing(members: Int) -> Int { (1 << 10) + 48 * members }
