// Follows the line's real speed, which only shows in the delay that builds when it's exceeded. The
// rate is cut while round trips stay late, and is raised while they're prompt and the rate is in
// use. If they stop, it falls to its lowest.
//
// A queue on the line would delay every server. So a cut is put off while any server is prompt,
// which means that its latest round trip wasn't late and ended under 250 ms ago.

import ./round_trip { RoundTrip }
import ./units { BitsPerSecond, Micros, add_bytes, microbits_per_byte }

// It takes this many late round trips in a row, over this long, to show a queue. Fewer may be
// jitter, or trouble on the way to one server.
const min_late_count = 3
const min_late_time = 50_000

// A cut takes off the share that the delay is of this time, but from a tenth to a half.
const drain_time = 400_000

// Raises are at least this far apart. The first after a queue is by 0.5%, and each one is by 0.1%
// more than the last, up to 5%. So the rate lingers near the speed that the line last had.
const raise_period = 100_000
const min_raise = 5
const max_raise = 50

// A period that ends with a round trip of over half the target earns no raise. Pings that keep in
// step with the packets could end every period that way, so after this long only a quick one ends
// it.
const max_slow_time = 1_000_000

// This long with no round trip is a silence. The servers may just be dead, but the modem may be so
// full that every ping times out, and games come first.
const min_silence = 3_000_000

type Thousandths = Int where min_raise <= it <= max_raise

// Round trips in a row that were all late.
pub data LateRun { count: Size, since: Micros, least_delay: u32 }

pub type LineSpeed {
  pub readonly rate: BitsPerSecond,
  pub readonly min_rate: BitsPerSecond,
  pub readonly max_rate: BitsPerSecond,

  pub readonly late_run: LateRun? = none,
  // The delay before this run of late round trips, which shows whether the queue is draining.
  pub readonly earlier_delay: u32 = 0,
  pub readonly cut_at: Micros? = none,
  // When the latest round trip ended.
  pub readonly heard_at: Micros? = none,

  raise: Thousandths = min_raise,
  pub readonly period_start: Micros = 0,
  pub readonly bytes_in_period: Int = 0,
  // When a quick round trip last ended a period.
  quick_at: Micros = 0,
} where min_rate <= rate <= max_rate

pub fn LineSpeed.new(
  rate: BitsPerSecond,
  min_rate: BitsPerSecond,
  max_rate: BitsPerSecond,
) -> LineSpeed {
  require min_rate <= rate <= max_rate

  LineSpeed { rate, min_rate, max_rate }
}

pub spec fn LineSpeed.is_no_later_than(self, now: Micros) -> Bool {
  @period_start <= now and (@cut_at else now) <= now and (@late_run?.since else now) <= now
}

// Says that this is `before` with `bytes` more sent.
pub spec fn LineSpeed.has_counted(self, bytes: Int, before: LineSpeed) -> Bool {
  @bytes_in_period == before.bytes_in_period + bytes
    and identical(self, LineSpeed { ..before, bytes_in_period: @bytes_in_period })
}

pub fn LineSpeed.count_sent(edit self, bytes: u32) {
  @bytes_in_period = add_bytes(@bytes_in_period, bytes)
}

// `held_back` is the size of a packet that's waiting for the rate, or 0 if there's none.
pub fn LineSpeed.observe(edit self, trip: RoundTrip, held_back: u32, has_prompt_server: Bool) {
  // A late round trip never raises the rate or takes more than half, and no other lowers it.
  claim if trip.delay > trip.delay_target {
    old @rate / 2 <= @rate <= old @rate
  } else {
    @rate >= old @rate
  }

  @heard_at = trip.ended_at
  if @cut_at is some(cut_at) and trip.left_at() < cut_at {
    // It left before the last cut, so it can't show whether that was enough.
    @earlier_delay = trip.delay
  } else if trip.is_late() {
    @observe_late(trip.delay, trip.ended_at, has_prompt_server)
  } else {
    @observe_prompt(trip.is_quick(), trip.ended_at, held_back)
  }
}

// Lowers the rate for a queue that added `delay`.
pub fn LineSpeed.cut(edit self, delay: Int, now: Micros) {
  claim old @rate / 2 <= @rate <= old @rate

  excess = delay.clamp(drain_time / 10, drain_time / 2)
  @rate = max(@rate - (@rate * excess).ceil_div(drain_time), @min_rate)
  @cut_at = now
}

// Says whether there's a silence at `now` that the rate has yet to fall for.
pub fn LineSpeed.must_fall(self, now: Micros) -> Bool {
  @heard_at is some(heard_at) and now - heard_at >= min_silence and @rate > @min_rate
}

// Raises start again as they do after a cut, so what was sent at the old rate doesn't earn one.
pub fn LineSpeed.fall(edit self, now: Micros) {
  (@rate, @raise) = (@min_rate, min_raise)
  (@period_start, @bytes_in_period) = (now, 0)
}

fn LineSpeed.observe_late(edit self, delay: u32, now: Micros, has_prompt_server: Bool) {
  var run = @late_run else LateRun { count: 0, since: now, least_delay: delay }
  run.count += 1
  run.least_delay = min(run.least_delay, delay)
  if has_prompt_server or run.count < min_late_count or now - run.since < min_late_time {
    @late_run = run
    return
  }

  is_draining = run.least_delay < @earlier_delay - @earlier_delay / 8
  if not is_draining { @cut(run.least_delay, now) }

  (@late_run, @earlier_delay, @raise) = (none, run.least_delay, min_raise)
  (@period_start, @bytes_in_period) = (now, 0)
}

fn LineSpeed.observe_prompt(edit self, is_quick: Bool, now: Micros, held_back: u32) {
  (@late_run, @earlier_delay) = (none, 0)
  if now - @period_start < raise_period { return }

  if is_quick { @quick_at = now }
  if now - @quick_at >= max_slow_time { return }

  // A rate that isn't being used hasn't been tried, so a quiet line is no reason to raise it. A
  // packet that's held back uses it too, since at a low rate whole periods pass with none sent.
  used = (i128(@bytes_in_period) + i128(held_back)) * microbits_per_byte
  allowed = i128(@rate) * i128(now - @period_start)
  is_in_use = used >= allowed - allowed / 4
  if is_in_use and is_quick {
    @rate = min(@rate + (@rate * @raise).ceil_div(1000), @max_rate)
    @raise = min(@raise + 1, max_raise)
  }

  (@period_start, @bytes_in_period) = (now, 0)
}
