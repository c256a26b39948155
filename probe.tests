import ./round_trip { RoundTrip }

// Round trips that take 30 ms, and end `gap` apart.
type Pings { probe: Probe, servers: Size = 1, gap: Micros = 50_000, now: Micros = 0 }

fn new_pings() -> Pings { Pings { probe: Probe.new(delay_target: 15_000) } }

fn trip_ending_at(now: Micros, delay: u32 = 0, shift: Int = 0) -> RoundTrip {
  RoundTrip { duration: 30_000, ended_at: now, delay, delay_target: 15_000, shift }
}

// Reports a round trip, and says whether the lowest rate is then held.
fn Pings.see(edit self, shift: Int = 0, delay: u32 = 0) -> Bool {
  @now += @gap
  @probe.observe(trip_ending_at(@now, delay, shift), @servers)
  @probe.is_holding()
}

// Reports ten minutes of steady round trips, and returns the seconds at which probes began.
fn Pings.probe_times(edit self) -> List<Int> {
  var times = List<Int>()
  for _ in 0..12_000 {
    was_holding = @probe.is_holding()
    if @see() and not was_holding { times.push(@now / 1_000_000) }
  }

  times
}

fn holding_pings() -> Pings {
  var pings = new_pings()
  pings.probe.ask_for_one()
  while not pings.see() {}
  pings
}

test "a baseline that stays put is never probed" {
  var pings = new_pings()
  expect pings.probe_times().is_empty()
}

test "a shift either way is probed six times, 20 seconds apart" {
  var pings = new_pings()
  (shift, last) = each((-8000, 121), (8000, 120))
  expect not pings.see(shift)
  expect pings.probe_times() == [20, 40, 60, 80, 100, last]
  expect pings.see(shift: 8000)
}

test "a probe ends once round trips that left 90 ms apart in it are no shorter" {
  var pings = holding_pings()
  expect pings.see() and pings.see() and not pings.see()
  expect pings.probe_times().is_empty()
}

test "a probe goes on while round trips get shorter" {
  var pings = holding_pings()
  for _ in 0..100 {
    expect pings.see(shift: -8000)
    for _ in 0..7 { expect pings.see() }
  }

  expect not pings.see()
}

test "after a fall, one probe waits for 360 ms, and the next for 90 again" {
  (gap, is_over) = each((360_000, true), (359_999, false))
  var pings = new_pings()
  _ = pings.see(shift: -8000)
  while not pings.see() {}
  expect pings.see()
  pings.gap = gap
  expect pings.see() == not is_over

  pings.gap = 90_000
  while pings.see() {}
  while not pings.see() {}
  expect pings.see() and not pings.see()
}

test "a probe that finds a queue waits to hear from each other server, or from seven" {
  (servers, more) = each((4, 3), (8, 7), (100, 7))
  var pings = Pings { ..holding_pings(), servers, gap: 200_000 }
  expect pings.see(shift: -8000)
  for _ in 1..more { expect pings.see() }
  expect not pings.see()
}

test "a probe that finds nothing is as short with many servers" {
  var pings = Pings { ..new_pings(), servers: 100 }
  _ = pings.probe_times()
  expect pings.see(shift: 8000)
  expect pings.see() and pings.see() and not pings.see()
}

test "a probe doesn't end as a draining queue passes the baseline" {
  var pings = holding_pings()
  for _ in 0..100 { expect pings.see(delay: 15_001) }
  expect pings.see(delay: 15_000) and pings.see(delay: 7000)
  expect not pings.see()
}

test "a probe ends only on a round trip that isn't late, and left 90 ms after the first in it" {
  (gap, delay, is_over) = each((90_000, 15_000, true), (89_999, 0, false), (90_000, 15_001, false))
  var pings = holding_pings()

  // The first of these left just before the probe began.
  for now in [29_999, 30_000] {
    pings.probe.observe(trip_ending_at(pings.now + now), servers: 1)
  }

  pings.probe.observe(trip_ending_at(pings.now + 30_000 + gap, u32(delay)), servers: 1)
  expect pings.probe.is_holding() == not is_over
}

test "asking for one probe doesn't cancel those that a shift is owed" {
  var pings = new_pings()
  _ = pings.see(shift: 8000)
  pings.probe.ask_for_one()
  expect pings.probe_times().size == 6
}
