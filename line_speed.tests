import ./round_trip { RoundTrip }

const start_rate = 8_000_000

// A line whose round trips are 20 ms plus their delay, and end 50 ms apart.
type Line { speed: LineSpeed, now: Micros = 0 }

fn new_line() -> Line {
  Line { speed: LineSpeed.new(start_rate, 1_000_000, 20_000_000) }
}

// Reports a round trip against a target of 15 ms, while no server is prompt.
fn LineSpeed.report(edit self, duration: u32, delay: u32, now: Micros, held_back: u32 = 0) {
  trip = RoundTrip { duration, ended_at: now, delay, delay_target: 15_000, shift: 0 }
  @observe(trip, held_back, has_prompt_server: false)
}

// Reports a round trip for each delay, and returns the rate after the last.
fn Line.see(edit self, delays_in_ms: [Int], percent_used: Int = 100) -> Int {
  for ms in delays_in_ms {
    @now += 50_000
    @speed.count_sent(u32(@speed.rate / 160 * percent_used / 100))
    @speed.report(u32(20_000 + ms * 1000), u32(ms * 1000), @now)
  }

  @speed.rate
}

test "three late round trips in a row cut the rate, by more if they're later" {
  (delay, rate) = each((16, 7_200_000), (100, 6_000_000), (5000, 4_000_000))
  var line = new_line()
  expect line.see([delay, 9000]) == start_rate and line.see([9000]) == rate
}

test "spikes don't cut the rate" {
  var line = new_line()
  expect line.see([500, 500, 15, 500, 500, 15]) == start_rate
}

test "late round trips that all end together are one spike" {
  var line = new_line()
  for _ in 0..100 { line.speed.report(90_000, 70_000, 1_000_000) }
  expect line.speed.rate == start_rate
}

test "a cut isn't repeated for round trips that left before it" {
  var line = new_line()
  expect line.see([400, 400, 400]) == 4_000_000
  expect line.see(List.filled(10, 400)) == 4_000_000
  expect line.see([400]) == 2_000_000
}

test "a queue that's draining needs no more cuts" {
  var line = new_line()
  expect line.see([100, 100, 100]) == 6_000_000
  expect line.see([100, 100, 90, 80, 70, 60, 50, 40, 30, 20, 16]) == 6_000_000
}

test "the rate rises slowly at first and then faster, but only while it's used" {
  var line = new_line()
  expect line.see(List.filled(100, 0), percent_used: 70) == start_rate
  expect line.see(List.filled(100, 8)) == start_rate
  expect line.see([0, 0]) == 8_040_000 and line.see([0, 0]) == 8_088_240
}

test "the rate rises even if each 100 ms ends with a round trip that's a little slow" {
  var line = new_line()
  for _ in 0..100 { _ = line.see([0, 8]) }
  expect line.speed.rate == 20_000_000
}

test "the rate reaches both of its limits, and stays within them" {
  var line = new_line()
  expect line.see(List.filled(200, 300)) == 1_000_000
  expect line.see(List.filled(200, 0)) == 20_000_000
}

test "late round trips have to span 50 ms" {
  (span, rate) = each((49_999, start_rate), (50_000, 7_200_000))
  var line = new_line()
  for now in [0, 1, span] { line.speed.report(40_000, 20_000, 1_000_000 + now) }
  expect line.speed.rate == rate
}

test "a queue is only draining if its delay has fallen by more than an eighth" {
  (delay, rate) = each((69, 6_400_000), (70, 5_280_000))
  var line = new_line()
  expect line.see([80, 80, 80, 80]) == 6_400_000
  expect line.see([delay, delay, delay]) == rate
}

test "a queue that peaked after a cut is draining once it's under that peak" {
  var line = new_line()
  expect line.see([40, 40, 40, 200, 200, 200, 200]) == 7_200_000
  expect line.see([150, 150, 150]) == 7_200_000
}

test "a new queue is cut for, even if it's shorter than the last" {
  var line = new_line()
  expect line.see([100, 100, 100, 15, 40, 40, 40]) == 5_400_000
}

test "a raise takes 100 ms, three quarters of the rate and at most half the target" {
  (now, bytes, delay, rate) = each(
    (100_000, 75_000, 7500, 8_040_000),
    (99_999, 75_000, 7500, start_rate),
    (100_000, 74_999, 7500, start_rate),
    (100_000, 75_000, 7501, start_rate),
  )

  var line = new_line()
  line.speed.count_sent(u32(bytes))
  line.speed.report(30_000, u32(delay), now)
  expect line.speed.rate == rate
}

test "a packet that's held back counts toward the three quarters" {
  (held_back, rate) = each((1500, 8_040_000), (1499, start_rate))
  var line = new_line()
  line.speed.count_sent(73_500)
  line.speed.report(30_000, 0, 100_000, u32(held_back))
  expect line.speed.rate == rate
}

test "raises grow to 5%, and start again at 0.5% 100 ms after a cut" {
  var line = Line { speed: LineSpeed.new(start_rate, 1, 1_000_000_000) }
  fast = line.see(List.filled(120, 0))
  expect line.see([0, 0]) == fast + fast.ceil_div(20)

  cut = line.see([16, 16, 16])
  expect line.see([0]) == cut and line.see([0]) == cut + cut.ceil_div(200)
}

test "for the first second, a period that ends with a slow round trip earns no raise" {
  var line = new_line()
  for _ in 0..10 { expect line.see([0, 8]) == start_rate }
  expect line.see([0]) == 8_040_000
}

test "raises start again at 0.5% after a silence" {
  var line = new_line()
  _ = line.see(List.filled(20, 0))
  line.now += 3_000_000
  line.speed.fall(line.now)
  expect line.see([0]) == 1_000_000 and line.see([0]) == 1_005_000
}

test "what was sent before the fall in a silence doesn't count as using the lowest rate" {
  var line = new_line()
  line.speed.count_sent(3_000_000)
  line.now += 3_000_000
  line.speed.fall(line.now)
  expect line.see([0, 0], percent_used: 0) == 1_000_000
}
