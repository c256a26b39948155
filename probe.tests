// Round trips that take 30 ms, and end 50 ms apart.
type Pings { probe: Probe, servers: Size = 1, now: Micros = 0 }

fn new_pings() -> Pings { Pings { probe: Probe.new(delay_target: 15_000) } }

// Reports a round trip, and says whether the lowest rate is then held.
fn Pings.see(edit self, shift: Int = 0, delay: u32 = 0) -> Bool {
  @now += 50_000
  @probe.observe(30_000, delay, shift, @servers, @now)
  @probe.is_holding()
}

// Reports ten minutes of steady round trips, and returns the seconds at which probes began.
fn Pings.probe_times(edit self) -> List<Int> {
  var times = List<Int>()
  for _ in 0..12_000 {
    was_holding = @probe.is_holding()
    if @see() and not was_holding { times.push(@now / 1_000_000) }
  }

  times
}

fn holding_pings() -> Pings {
  var pings = new_pings()
  pings.probe.ask_for_one()
  while not pings.see() {}
  pings
}

test "a baseline that stays put is never probed" {
  var pings = new_pings()
  expect pings.probe_times().is_empty()
}

test "a shift either way is probed six times, 20 seconds apart" {
  var pings = new_pings()
  expect not pings.see(shift: each(-8000, 8000))
  expect pings.probe_times() == [20, 40, 60, 80, 100, 120]
  expect pings.see(shift: 8000)
}

test "a probe ends once round trips that left 90 ms apart in it are no shorter" {
  var pings = holding_pings()
  expect pings.see() and pings.see() and not pings.see()
  expect pings.probe_times().is_empty()
}

test "a probe goes on while round trips get shorter" {
  var pings = holding_pings()
  for _ in 0..100 { expect pings.see(shift: -8000) and pings.see() }

  expect not pings.see()
}

test "a probe that finds a queue waits to hear from each other server, or from seven" {
  (servers, more) = each((4, 3), (8, 7), (100, 7))
  var pings = Pings { ..holding_pings(), servers }
  expect pings.see(shift: -8000)
  for _ in 1..more { expect pings.see() }
  expect not pings.see()
}

test "a probe that finds nothing is as short with many servers" {
  var pings = Pings { ..new_pings(), servers: 100 }
  _ = pings.probe_times()
  expect pings.see(shift: -8000)
  expect pings.see() and pings.see() and not pings.see()
}

test "a probe doesn't end as a draining queue passes the baseline" {
  var pings = holding_pings()
  for _ in 0..100 { expect pings.see(delay: 15_001) }
  expect pings.see(delay: 15_000) and pings.see(delay: 7000)
  expect not pings.see()
}

test "a probe ends only on a round trip that isn't late, and left 90 ms after the first in it" {
  (gap, delay, is_over) = each((90_000, 15_000, true), (89_999, 0, false), (90_000, 15_001, false))
  var pings = holding_pings()

  // The first of these left just before the probe began.
  for now in [29_999, 30_000] { pings.probe.observe(30_000, 0, 0, 1, pings.now + now) }
  pings.probe.observe(30_000, u32(delay), 0, 1, pings.now + 30_000 + gap)
  expect pings.probe.is_holding() == not is_over
}

test "asking for one probe doesn't cancel those that a shift is owed" {
  var pings = new_pings()
  _ = pings.see(shift: 8000)
  pings.probe.ask_for_one()
  expect pings.probe_times().size == 6
}
