// Tells a queue from a longer route. A modem whose buffer is full adds the same delay to every
// round trip, so a baseline can learn that queue as distance. A probe holds the lowest rate until
// round trips stop getting shorter. That drains a queue, and makes no difference to a route.

import ./units { Micros }

// Probes are this far apart, which leaves 40 seconds of a minute to drain a queue and recover.
const rest_time = 20_000_000

// One probe finds nothing if the line is still under the lowest rate. They can't go on for ever,
// since each may cost an upload a packet. But the line's return shortens the queue's delay, and so
// shifts the baseline again.
const probes_per_shift = 6

// On a line of 1.5 times the lowest rate, a queue's delay falls by a third of the time that passes.
// So this many delay targets is long enough for it to fall from barely late to a shift.
const patience = 8

// The time is when the phase began, or when a probe last saw a baseline fall.
type Phase = unstarted | resting(Micros) | holding(Micros)

pub type Probe { delay_target: u32, phase: Phase = :unstarted, owed: Size = 0 }

pub fn Probe.new(delay_target: u32) -> Probe { Probe { delay_target } }

pub fn Probe.is_holding(self) -> Bool { @phase is :holding(_) }

pub fn Probe.ask_for_one(edit self) { @owed = max(@owed, 1) }

// Takes a round trip that ended at `now`, with its delay and the shift that it gave its baseline.
pub fn Probe.observe(edit self, round_trip: u32, delay: u32, shift: Int, now: Micros) {
  if shift != 0 { @owed = probes_per_shift }

  match @phase {
    :unstarted => @phase = :resting(now)
    :resting(since) => if @owed > 0 and now - since >= rest_time {
      (@phase, @owed) = (:holding(now), @owed - 1)
    }
    :holding(since) => if shift < 0 {
      @phase = :holding(now)
    } else if delay <= @delay_target and now - round_trip - since >= patience * Int(@delay_target) {
      @phase = :resting(now)
    }
  }
}
