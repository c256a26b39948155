// Whatever the line has been through, the cafe is well again a minute later.

import random
import ./cafe {
  Cafe, Outcome, Phase, draw_route, games_per_second, max_rate, min_rate, ten_stations,
}
import ./helpers { draw, ms, second }

// The line is under the lowest rate from second 30 to second 60.
fn dip(speed: Int) -> List<Phase> {
  [
    Phase { start: 0, speed },
    Phase { start: 30 * second, speed: 1_500_000 },
    Phase { start: 60 * second, speed },
  ]
}

// The lag that nine in ten games are under on a route of over 120 ms, which shows a queue later.
const long_route_limit = 35 * ms

fn expect_well(outcome: Outcome, nine_in_ten_limit: Int = 30 * ms) {
  expect outcome.median_lag < 10 * ms
  expect outcome.nine_in_ten_lag < nine_in_ten_limit
  expect outcome.games_lost == 0
  expect outcome.percent_used >= 85
  expect outcome.longest_at_min_rate < 2 * second
}

test "games are quick again after a dip" {
  cafe = Cafe { phases: dip(4_000_000), buffer: 128_000, uploads: ten_stations }
  expect_well(cafe.measure(120 * second, 240 * second))
}

test "one upload gets its share again after a dip, beside a hundred" {
  cafe = Cafe { phases: dip(4_000_000), buffer: 400_000, uploads: [1, 100] }
  outcome = cafe.measure(120 * second, 240 * second)
  expect_well(outcome)
  expect outcome.speeds[..2].all(speed => speed >= 1_400_000)
}

test "one upload gets its share again after a dip, beside a stream that ignores loss" {
  cafe = Cafe { phases: dip(4_000_000), buffer: 400_000, uploads: [1], stream: 5_000_000 }
  outcome = cafe.measure(120 * second, 240 * second)
  expect_well(outcome)
  expect outcome.speeds.all(speed => speed >= 1_400_000)
}

test "a route that got longer during a dip is told apart from the queue" {
  phases: List<Phase> = [
    Phase { start: 0, speed: 3_000_000 },
    Phase { start: 30 * second, speed: 1_500_000 },
    Phase { start: 45 * second, speed: 1_500_000, route: 70 * ms },
    Phase { start: 60 * second, speed: 3_000_000, route: 70 * ms },
  ]

  cafe = Cafe { phases, buffer: 64_000, uploads: ten_stations }
  expect_well(cafe.measure(120 * second, 240 * second))
}

test "a longer route is learned" {
  phases: List<Phase> = [
    Phase { start: 0, speed: 10_000_000 },
    Phase { start: 45 * second, speed: 10_000_000, route: 70 * ms },
  ]

  cafe = Cafe { phases, buffer: 128_000, uploads: ten_stations }
  expect_well(cafe.measure(120 * second, 240 * second))
}

test "a healthy line is nearly all used" {
  phases: List<Phase> = [Phase { start: 0, speed: 4_000_000 }]
  cafe = Cafe { phases, buffer: 128_000, uploads: ten_stations }
  outcome = cafe.measure(120 * second, 240 * second)
  expect_well(outcome)
  expect outcome.percent_used >= 95
}

test "a spell of ten minutes passes, whether the line comes back at once or slowly" {
  ramp_seconds = each(0, 300)
  var phases: List<Phase> = [Phase { start: 0, speed: 1_500_000 }]
  for left in reverse 0..ramp_seconds + 1 {
    phases.push(Phase { start: (600 - left) * second, speed: 3_000_000 - left * 5000 })
  }

  cafe = Cafe { phases, buffer: 64_000, uploads: ten_stations, stream: 5_000_000 }
  expect_well(cafe.measure(660 * second, 720 * second))
}

// The full buffer takes 341 ms in this spell, and 171 ms once the line is back.
const hidden_spell = Phase { start: 0, speed: 1_500_000 }

// From `back_at`, the line has 3 Mbit/s and a 200 ms route. The measuring starts a minute later.
fn on_long_route(before: Phase, back_at: Int) -> Outcome {
  phases: List<Phase> = [before, Phase { start: back_at, speed: 3_000_000, route: 200 * ms }]
  cafe = Cafe { phases, buffer: 64_000, uploads: ten_stations, stream: 5_000_000 }
  cafe.measure(back_at + 60 * second, back_at + 120 * second)
}

test "a spell passes even if the route grows by just what the line's return takes off the queue" {
  outcome = on_long_route(hidden_spell, 90 * second)
  steady = on_long_route(Phase { start: 0, speed: 3_000_000, route: 200 * ms }, 90 * second)
  expect_well(outcome, long_route_limit)
  expect outcome.nine_in_ten_lag <= steady.nine_in_ten_lag + 2 * ms
}

test "a spell that a longer route hides adds at most 2 ms to the lag of that route alone" {
  set_time_limit(120s)

  // One run's lag moves by 3 ms or so with the timing, with or without a spell, so this averages.
  runs = 25
  var added = 0
  for run in 0..runs {
    back_at = 90 * second + run * 13 * ms
    added += on_long_route(hidden_spell, back_at).nine_in_ten_lag
    added -= on_long_route(Phase { start: 0, speed: 3_000_000 }, back_at).nine_in_ten_lag
  }

  expect added <= runs * 2 * ms
}

test "a route that's a little longer after a dip doesn't leave the rate low" {
  // Delay of over half the target stops the rate from rising, though it's too little to cut it.
  phases: List<Phase> = [
    Phase { start: 0, speed: 1_500_000 },
    Phase { start: 3 * second, speed: 10_000_000 },
    Phase { start: 6 * second, speed: 10_000_000, route: each(38, 40, 42) * ms },
  ]

  cafe = Cafe { phases, buffer: 128_000, uploads: ten_stations }
  expect_well(cafe.measure(63 * second, 123 * second))
}

test "a long queue is drained even if its baseline was learned part of the way up" {
  phases: List<Phase> = [
    Phase { start: 0, speed: 948_372, route: 97 * ms },
    Phase { start: 373 * ms, speed: 1_739_202, route: 65 * ms },
    Phase { start: 61_408 * ms, speed: 506_560, route: 71 * ms },
    Phase { start: 156_919 * ms, speed: 3_000_000, route: 71 * ms },
  ]

  cafe = Cafe { phases, buffer: 2_000_000, uploads: ten_stations, stream: 25_000_000 }
  expect_well(cafe.measure(217 * second, 277 * second))
}

test "the rate leaves its lowest even if the pings keep in step with the packets" {
  // With 10 ms between pings, the one that ends each 100 ms waits behind a full packet.
  phases: List<Phase> = [
    Phase { start: 0, speed: 1_000_000, route: 24 * ms },
    Phase { start: 20 * second, speed: 3_000_000, route: 24 * ms },
  ]

  cafe = Cafe {
    phases,
    buffer: 64_000,
    uploads: ten_stations,
    jitter: 17,
    delay_target: 5 * ms,
    ping_gap: each(5, 10, 20, 25, 50) * ms,
  }

  expect_well(cafe.measure(80 * second, 140 * second))
}

test "a queue isn't left in the baselines of servers that a short probe would miss" {
  cafe = Cafe {
    phases: [
      Phase { start: 0, speed: 1_796_014, route: 16 * ms },
      Phase { start: 52 * ms, speed: 4_436_110, route: 16 * ms },
    ],
    buffer: 64_000,
    uploads: [1, 100],
    servers: 4,
    start_rate: max_rate,
    jitter: 4289,
    ping_gap: 108 * ms,
  }

  expect_well(cafe.measure(60 * second, 120 * second))
}

test "a queue that built while no ping came back is drained once they do" {
  phases: List<Phase> = [
    Phase { start: 0, speed: 20_000_000 },
    Phase { start: 30 * second, speed: 3_000_000, loses_pings: true },
    Phase { start: each(35, 130) * second, speed: 3_000_000 },
  ]

  cafe = Cafe { phases, buffer: each(64_000, 2_000_000), uploads: ten_stations, stream: 25_000_000 }
  expect_well(cafe.measure(phases[2].start + 60 * second, phases[2].start + 120 * second))
}

test "a queue is drained on a line that falls to just over the lowest rate" {
  phases: List<Phase> = [
    Phase { start: 0, speed: 20_000_000 },
    Phase { start: 50 * second, speed: each(2_100_000, 2_200_000) },
  ]

  cafe = Cafe { phases, buffer: 400_000, uploads: ten_stations }
  expect_well(cafe.measure(110 * second, 170 * second))
}

const steep_fall: List<Phase> = [
  Phase { start: 0, speed: 20_000_000 },
  Phase { start: 40 * second, speed: 3_000_000 },
]

test "a queue is drained even if it makes every ping time out" {
  cafe = Cafe { phases: steep_fall, buffer: 1_000_000, uploads: ten_stations, ping_timeout: second }
  expect_well(cafe.measure(100 * second, 160 * second))
}

test "one upload gets its share again after pings time out, beside a stream that ignores loss" {
  cafe = Cafe {
    phases: steep_fall,
    buffer: 400_000,
    uploads: [1],
    stream: 15_000_000,
    ping_timeout: 900 * ms,
  }

  outcome = cafe.measure(100 * second, 160 * second)
  expect_well(outcome)
  expect outcome.speeds.all(speed => speed >= 1_000_000)
}

test "a healthy line is held at the lowest rate while no ping comes back, and is then used again" {
  phases: List<Phase> = [
    Phase { start: 0, speed: 10_000_000 },
    Phase { start: 40 * second, speed: 10_000_000, loses_pings: true },
    Phase { start: 80 * second, speed: 10_000_000 },
  ]

  cafe = Cafe { phases, buffer: 400_000, uploads: [1, 8] }
  expect cafe.measure(44 * second, 80 * second).longest_at_min_rate == 36 * second
  expect_well(cafe.measure(100 * second, 160 * second))
}

// A spell is any run of speeds and routes, from an outage to a fast line, and the shaper may start
// in the middle of it. The last phase is the line's return.
fn draw_cafe(seed: u32) -> Cafe {
  var rng = random.new(seed), phases = List<Phase>()
  var start = 0, route = draw_route(edit rng)
  for _ in 0..rng.below(6) {
    speed = rng.below(draw(edit rng, [1, min_rate, min_rate, 2 * min_rate, max_rate]))
    phases.push(Phase { start, speed, route })
    start += (1 + rng.below(draw(edit rng, [5000, 100_000]))) * ms
    if rng.below(3) == 0 { route = draw_route(edit rng) }
  }

  least_speed = min_rate * 3 / 2
  speed = least_speed + rng.below(draw(edit rng, [1, min_rate, max_rate - least_speed]))
  phases.push(Phase { start, speed, route })

  buffer = draw(edit rng, [64_000, 128_000, 400_000, 2_000_000])
  Cafe {
    phases,
    buffer,
    uploads: if rng.below(2) == 0 { ten_stations } else { [1, 100] },
    stream: draw(edit rng, [0, 0, 5_000_000, 25_000_000]),
    servers: draw(edit rng, [1, 1, 4]),
    start_rate: draw(edit rng, [min_rate, min_rate, max_rate]),
    backlog: draw(edit rng, [0, 0, buffer]),
  }
}

fn expect_well_and_shared(outcome: Outcome, route: Int) {
  // Even with no spell, a lone upload is slower to fill a long route.
  (nine_in_ten_limit, percent_of_rival) = if route > 120 * ms {
    (long_route_limit, 33)
  } else {
    (30 * ms, 60)
  }

  expect_well(outcome, nine_in_ten_limit)
  expect outcome.speeds[0] * 100 >= outcome.speeds[1] * percent_of_rival
}

test "a minute after any spell, games are quick and the line is used and shared" (seed: u32) {
  cafe = draw_cafe(seed)
  back = cafe.phases[cafe.phases.size - 1]
  outcome = cafe.measure(back.start + 60 * second, back.start + 120 * second)
  expect_well_and_shared(outcome, back.route)
}

test "any spell passes even if late pings time out, or some of it loses them all" (seed: u32) {
  var rng = random.new(Int(seed) + (3 << 32)), cafe = draw_cafe(seed)
  cafe.ping_timeout = (250 + rng.below(draw(edit rng, [750, 4750]))) * ms
  for index in 0..cafe.phases.size - 1 { cafe.phases[index].loses_pings = rng.below(4) == 0 }
  back = cafe.phases[cafe.phases.size - 1]
  outcome = cafe.measure(back.start + 60 * second, back.start + 120 * second)

  // A shaper that's never had a report has to keep its starting rate, even if that fills the modem.
  if not outcome.was_heard and cafe.start_rate > back.speed {
    expect outcome.longest_at_min_rate == 0
  } else {
    expect_well_and_shared(outcome, back.route)
  }
}

// Pings are from 5 to 500 ms apart, and the target is at least twice the jitter, as the owner is
// told.
fn draw_measuring(seed: u32) -> Cafe {
  var rng = random.new(Int(seed) + (1 << 32)), cafe = draw_cafe(seed)
  cafe.delay_target = draw(edit rng, [5, 15, 15, 30]) * ms
  cafe.jitter = 1 + rng.below(cafe.delay_target / 2)
  least_gap = draw(edit rng, [5, 25, 50, 100, 250])
  cafe.ping_gap = (least_gap + rng.below(least_gap + 1)) * ms

  // A modem that holds less than the target can't show a queue, which README.md gives as a limit.
  cafe.buffer = max(cafe.buffer, cafe.delay_target * max_rate / (8 * second) * 3 / 2)
  cafe
}

test "a spell passes whatever the jitter is, with from 2 to 200 pings a second" (seed: u32) {
  cafe = draw_measuring(seed)
  back = cafe.phases[cafe.phases.size - 1]
  outcome = cafe.measure(back.start + 60 * second, back.start + 120 * second)

  // A queue grows until three pings are over the target, and may just fill a small modem by then.
  expect outcome.median_lag < max(cafe.delay_target, 10 * ms)
  expect outcome.nine_in_ten_lag < 30 * ms + 2 * cafe.delay_target
  expect outcome.games_lost <= games_per_second * 60 / 500
  expect outcome.percent_used >= 85
  expect outcome.longest_at_min_rate < 2 * second
}

test "no queue stays on a line that's a tenth or more over the lowest rate" (seed: u32) {
  var rng = random.new(Int(seed) + (2 << 32)), cafe = draw_cafe(seed)
  cafe.jitter = 1 + rng.below(cafe.delay_target / 2)
  spare = min_rate / 10 + rng.below(draw(edit rng, [1, min_rate / 10, min_rate * 4 / 10]))
  edit back = cafe.phases[cafe.phases.size - 1]
  back.speed = min_rate + spare

  // Only what the line has to spare can drain the modem.
  drained_at = back.start + 60 * second + cafe.buffer * 8 * second / spare
  outcome = cafe.measure(drained_at, drained_at + 60 * second)
  expect outcome.median_lag < 10 * ms and outcome.nine_in_ten_lag < long_route_limit
  expect outcome.games_lost == 0
  expect outcome.percent_used >= 85
}

test "even during a spell, the shaper itself drops no game and holds none for long" (seed: u32) {
  cafe = draw_measuring(seed)
  outcome = cafe.measure(0, cafe.phases[cafe.phases.size - 1].start + 30 * second)
  expect outcome.games_dropped == 0

  // Uploads that start again after an outage are light at first, so eleven may each send two
  // packets.
  expect outcome.longest_game_wait <= 11 * 2 * 6 * ms
}
