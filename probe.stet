// Tells a queue from a longer route. A modem whose buffer is full adds the same delay to every
// round trip, so a baseline can learn that queue as distance. A probe holds the lowest rate until
// round trips stop getting shorter. That drains a queue, and makes no difference to a route.

import ./round_trip { RoundTrip }
import ./units { Micros }

// Probes are this far apart, which leaves 40 seconds of a minute to drain a queue and recover.
const rest_time = 20_000_000

// One probe finds nothing if the line is still under the lowest rate. They can't go on for ever,
// since each may cost an upload a packet. But the line's return shortens the queue's delay, and so
// shifts the baseline again.
const probes_per_shift = 6

// On a line of 1.5 times the lowest rate, a queue's delay falls by a third of the time that passes.
// So this many delay targets is long enough for it to fall from barely late to a shift, despite
// jitter.
const patience = 6

// On a line of 1.1 times the lowest rate, it falls by only an eleventh. Waiting this long in every
// probe would waste a healthy line, so it's kept for when a baseline has just fallen, as one does
// whenever some of a queue drains.
const patience_after_fall = 24

// A queue that was in one server's baseline is likely in the others', whose round trips would then
// look prompt as it filled again. So after a fall, a probe waits for a round trip for each other
// server. With many, each is heard so seldom that waiting for them all would waste the line.
const most_awaited = 7

pub type Phase =
  // No round trip has been reported yet.
  | unstarted
  // There's been no probe since this time.
  | resting(Micros)
  // A probe began at this time, and any round trips that have left since were late.
  | slowing(Micros)
  // Round trips have got no shorter since the one that left at this time.
  | watching(Micros)

pub type Probe {
  pub readonly delay_target: u32,
  pub readonly phase: Phase = :unstarted,
  owed: Size = 0,
  // Whether a baseline has fallen since the last probe ended.
  pub readonly has_seen_fall: Bool = false,
  // The round trips that this probe still has to hear before it may end.
  pub readonly awaited: Int where 0 <= it <= most_awaited = 0,
}

pub fn Probe.new(delay_target: u32) -> Probe { Probe { delay_target } }

pub fn Probe.is_holding(self) -> Bool { @phase is :slowing(_) | :watching(_) }

pub spec fn Probe.is_no_later_than(self, now: Micros) -> Bool {
  match @phase {
    :unstarted => true
    :resting(since) | :slowing(since) | :watching(since) => since <= now
  }
}

pub fn Probe.ask_for_one(edit self) { @owed = max(@owed, 1) }

// A baseline that falls during a probe had a queue in it.
pub fn Probe.finds_queue(self, trip: RoundTrip) -> Bool { @is_holding() and trip.shift < 0 }

// `servers` is how many have been heard from.
pub fn Probe.observe(edit self, trip: RoundTrip, servers: Size) {
  has_fallen = trip.shift < 0
  if trip.shift != 0 { @owed = probes_per_shift }
  if has_fallen { @has_seen_fall = true }
  @awaited = (if @finds_queue(trip) { servers - 1 } else { @awaited - 1 }).clamp(0, most_awaited)

  (left_at, now) = (trip.left_at(), trip.ended_at)
  match @phase {
    :unstarted => @phase = :resting(now)
    :resting(since) => if @owed > 0 and now - since >= rest_time {
      (@phase, @owed) = (:slowing(now), @owed - 1)
    }
    :slowing(since) => if left_at >= since and not trip.is_late() { @phase = :watching(left_at) }
    :watching(since) => if has_fallen {
      @phase = :watching(max(left_at, since))
    } else if @awaited == 0 and not trip.is_late() and left_at - since >= @watch_time() {
      (@phase, @has_seen_fall) = (:resting(now), false)
    }
  }
}

// How long round trips have to get no shorter for a probe to end.
fn Probe.watch_time(self) -> Int {
  Int(@delay_target) * if @has_seen_fall { patience_after_fall } else { patience }
}
