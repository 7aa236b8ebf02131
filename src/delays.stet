// The typical delay before a step, in memory that doesn't grow with the number of visitors.
import ./events { Seconds }

// How many times each rounded delay was seen.
pub type Delays {
  counts: Map<Seconds, Int> = Map(),
  pub readonly added: ProofOnly<List<Int>> = proof_only([]),
}
  claim every _, count in @counts { count > 0 }
  claim @counts.values().sum() == @added.size
  claim every limit: Int {
    @counts.entry_list().sum(entry => if entry.key <= limit { entry.value } else { 0 })
      == count_up_to(@added, limit)
  }

// Zeroes all but the first three digits.
pub spec fn rounded(delay: Int) -> Int {
  if delay < 1000 { delay } else { 10 * rounded(delay / 10) }
}

pub spec fn count_up_to(delays: [Int], limit: Int) -> Int {
  delays.count(delay => rounded(delay) <= limit)
}

// At least half of the rounded delays are no longer than the median, and under half are shorter.
pub spec fn is_median(median: Seconds?, delays: [Int]) -> Bool {
  middle = median else return delays.is_empty()
  2 * count_up_to(delays, middle - 1) < delays.size <= 2 * count_up_to(delays, middle)
}

pub fn Delays.new() -> Delays {
  claim result.added.is_empty()

  Delays {}
}

pub fn Delays.add(edit self, delay: Seconds) {
  claim @added == old @added + [Int(delay)]

  @counts.get_or_insert(round_down(delay), 0) += 1
  @added = proof_only(@added + [Int(delay)])
}

// Returns the median, rounded down to three significant digits, or none if there are no delays.
// Of two middle delays, it takes the shorter.
pub fn Delays.median(self) -> Seconds? {
  claim is_median(result, @added)

  var rank = @counts.values().sum().ceil_div(2)
  entries = @counts.entry_list().sorted_by(entry => entry.key)

  prove every j in 0..entries.size {
    every i in 0..j { entries[i].key < entries[j].key }
  }

  for at, entry in entries {
    invariant rank == (@added.size + 1) / 2 - entries[..at].sum(done => done.value)
    invariant rank > 0 or @added.is_empty()

    proof sum_up_to(entries, at, entry.key - 1)
    proof sum_up_to(entries, at + 1, entry.key)
    rank -= entry.value
    if rank <= 0 { return entry.key }
  }

  none
}

proof fn sum_up_to(entries: [MapEntry<Seconds, Int>], end: Int, limit: Int) {
  require 0 <= end <= entries.size
  require every at in 0..entries.size { (entries[at].key <= limit) == (at < end) }
  claim entries.sum(entry => if entry.key <= limit { entry.value } else { 0 })
    == entries[..end].sum(entry => entry.value)
}

fn round_down(delay: Seconds) -> Seconds {
  claim result == rounded(delay)

  // Rounding loses less than a hundredth.
  claim 0 <= 100 * (delay - result) <= delay

  var digits = delay, unit = 1
  while digits >= 1000 {
    invariant unit >= 1 and rounded(delay) == unit * rounded(digits)
    invariant digits * unit <= delay < (digits + 1) * unit and (unit == 1 or digits >= 100)

    digits /= 10
    unit *= 10
  }

  digits * unit
}
