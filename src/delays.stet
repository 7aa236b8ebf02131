// The typical delay before a step, in memory that doesn't grow with the number of visitors.
import ./events { Seconds }

// How many times each rounded delay was seen.
pub type Delays { counts: Map<Seconds, Int> = Map() }

pub fn Delays.new() -> Delays { Delays {} }

pub fn Delays.add(edit self, delay: Seconds) { @counts.increment(round_down(delay)) }

// Returns the median, rounded down to three significant digits, or none if there are no delays.
// Of two middle delays, it takes the shorter.
pub fn Delays.median(self) -> Seconds? {
  var rank = @counts.values().sum().ceil_div(2)
  for (delay, count) in @counts.map((delay, count) => (delay, count)).sorted() {
    rank -= count
    if rank <= 0 { return delay }
  }

  none
}

fn round_down(delay: Seconds) -> Seconds {
  var digits = delay, unit = 1
  while digits >= 1000 {
    digits /= 10
    unit *= 10
  }

  digits * unit
}
