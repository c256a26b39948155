// Learns how long a round trip to one server takes with no queue on the way, so that distance isn't
// taken for delay.

import ./units { Micros }

// A route can get longer, so the least round trip is only remembered for a window or two. Until
// then a slightly longer one stops the rate from rising, which mustn't take up a whole minute.
const long_window = 20_000_000

// At the lowest rate the line's queue empties, so a delay that lasts there is taken for a longer
// route. That's wrong if the line is slower still, which a probe finds out once it's back.
const short_window = 2_000_000

pub type Baseline {
  pub readonly least: u32,
  pub readonly least_in_window: u32,
  pub readonly window_start: Micros,
  // What `least` was at its last shift, so that a slow drift adds up to one.
  pub readonly least_at_shift: u32,
}

pub fn Baseline.new(round_trip: u32, now: Micros) -> Baseline {
  Baseline {
    least: round_trip,
    least_in_window: round_trip,
    window_start: now,
    least_at_shift: round_trip,
  }
}

// Takes a round trip that ended at `now`, and returns how much of it was spent in queues.
pub fn Baseline.observe(edit self, round_trip: u32, is_at_min_rate: Bool, now: Micros) -> u32 {
  window = if is_at_min_rate { short_window } else { long_window }
  if now - @window_start >= window {
    (@least, @least_in_window, @window_start) = (@least_in_window, round_trip, now)
  }

  @least = min(@least, round_trip)
  @least_in_window = min(@least_in_window, round_trip)
  round_trip - @least
}

// Returns how far the baseline has risen (or fallen, if it's negative) since its last shift, or 0
// if that's within `jitter`.
pub fn Baseline.take_shift(edit self, jitter: u32) -> Int {
  shift = Int(@least) - Int(@least_at_shift)
  if shift.abs() <= jitter { return 0 }

  @least_at_shift = @least
  shift
}
