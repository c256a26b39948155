// Decides when to drop from a queue that stays long, which tells its sender to slow down. This is
// CoDel, from RFC 8289. A queue that's only long for a moment loses nothing.

import ./units { Micros }

// A packet that has waited this long came from a long queue.
const target = 5000

// A queue has this long to recover before the first drop. It's about one round trip.
const interval = 100_000

type Phase = short | long | dropping

pub type Codel {
  phase: Phase = :short,
  // When the next drop is due, unless the queue gets short first.
  drop_at: Int where it >= 0 = 0,
  // Drops come closer together as this grows.
  count: Size = 0,
  // What the count was when the last run of drops began, and when that run's last drop was due.
  first_count: Size = 0,
  last_drop_at: Micros = 0,
}

pub fn Codel.new() -> Codel { Codel {} }

// Judges a packet that's about to leave. `has_backlog` says whether more than a full packet's worth
// is behind it. If not, the wait came from a slow line or a small share, and not from its sender.
pub fn Codel.should_drop(edit self, waited: Int, has_backlog: Bool, now: Micros) -> Bool {
  if waited < target or not has_backlog {
    @phase = :short
    return false
  }

  if @phase is :short { (@phase, @drop_at) = (:long, now + interval) }
  if now < @drop_at { return false }

  if @phase is :long {
    // A queue that's soon long again needs about the pace of drops that shortened it last time.
    is_relapse = now - @last_drop_at < 16 * interval
    @count = if is_relapse { max(@count - @first_count, 1) } else { 1 }
    (@phase, @first_count, @drop_at) = (:dropping, @count, now)
  } else {
    @count += 1
  }

  @last_drop_at = @drop_at
  @drop_at += (interval * interval / @count).isqrt()
  true
}
