// Judges each round trip that's reported, for line_speed.stet and probe.stet to steer by.
//
// A round trip is late if its delay is over the target, and is otherwise prompt. It's also quick if
// its delay is at most half of that. A server is prompt for 250 ms after a prompt round trip,
// unless it has a late one first.

import ./baseline { Baseline }
import ./units { Micros }

pub data RoundTrip {
  duration: u32,
  ended_at: Micros,
  // How much of it was spent in queues.
  delay: u32,
  delay_target: u32,
  // How far it moved its server's baseline, or 0 if that's within the jitter.
  shift: Int where it > -(1 << 32),
}

pub fn RoundTrip.left_at(self) -> Int { @ended_at - @duration }

pub fn RoundTrip.is_late(self) -> Bool { @delay > @delay_target }

pub fn RoundTrip.is_quick(self) -> Bool { @delay <= @delay_target / 2 }

// A server may stop answering, so its prompt round trip is only trusted for this long.
const prompt_time = 250_000

pub type Server {
  pub readonly baseline: Baseline,
  // When its latest round trip ended, unless that was late.
  pub readonly prompt_at: Micros? = none,
}

pub fn Server.new(first_duration: u32, now: Micros) -> Server {
  Server { baseline: Baseline.new(first_duration, now) }
}

// Takes a round trip to this server that ended at `now`.
pub fn Server.judge(
  edit self,
  duration: u32,
  delay_target: u32,
  is_at_min_rate: Bool,
  now: Micros,
) -> RoundTrip {
  claim result.duration == duration and result.ended_at == now
  claim result.delay == duration - @baseline.least and result.delay_target == delay_target

  delay = @baseline.observe(duration, is_at_min_rate, now)
  shift = @baseline.take_shift(jitter: delay_target / 2)
  trip = RoundTrip { duration, ended_at: now, delay, delay_target, shift }
  @prompt_at = if trip.is_late() { none } else { now }
  trip
}

pub fn Server.is_prompt(self, now: Micros) -> Bool {
  @prompt_at is some(prompt_at) and now - prompt_at < prompt_time
}
