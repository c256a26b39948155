// Decides when a packet may leave. It's a token bucket whose rate can change.

import ./units { BitsPerSecond, Micros, microbits_per_byte }

pub type Pacer {
  pub readonly rate: BitsPerSecond,
  pub readonly burst: u32,
  // The latest time that it has been given.
  pub readonly now: Micros,
  // What may be sent at once, in millionths of a bit.
  pub readonly credit: Int,
} where 0 <= credit <= cost(burst)

fn cost(bytes: u32) -> Int { Int(bytes) * microbits_per_byte }

pub fn Pacer.new(rate: BitsPerSecond, burst: u32) -> Pacer {
  Pacer { rate, burst, now: 0, credit: cost(burst) }
}

// Earns credit for the time that has passed. If the clock has stepped back, none has.
pub fn Pacer.advance(edit self, now: Micros) {
  claim @now == max(now, old @now) and @rate == old @rate and @burst == old @burst
  claim @credit == min(old @credit + max(now - old @now, 0) * @rate, cost(@burst))

  // Waiting brings a packet's time no closer, and puts it off no further.
  claim every bytes: u32 {
    if bytes <= @burst { @ready_at(bytes) == max((old self).ready_at(bytes), @now) }
  }

  if now <= @now { return }

  earned = i128(now - @now) * i128(@rate)
  @credit = Int(min(i128(@credit) + earned, i128(cost(@burst))))
  @now = now
}

// The new rate applies from the last `advance` on.
pub fn Pacer.set_rate(edit self, rate: BitsPerSecond) {
  // A lower rate brings no packet's time closer.
  claim every bytes: u32 {
    if bytes <= @burst and rate <= old @rate { @ready_at(bytes) >= (old self).ready_at(bytes) }
  }

  @rate = rate
}

pub spec fn Pacer.can_afford(self, bytes: u32) -> Bool { bytes * microbits_per_byte <= @credit }

// Returns the earliest time at which a packet may leave, which is `now` if it needn't wait.
pub fn Pacer.ready_at(self, bytes: u32) -> Int {
  require bytes <= @burst

  claim (result <= @now) == @can_afford(bytes)
  claim @can_afford(bytes)
    or (result - 1 - @now) * @rate < cost(bytes) - @credit <= (result - @now) * @rate

  missing = cost(bytes) - @credit
  if missing <= 0 { @now } else { @now + missing.ceil_div(@rate) }
}

pub fn Pacer.spend(edit self, bytes: u32) {
  require cost(bytes) <= @credit

  @credit -= cost(bytes)
}
