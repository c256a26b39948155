// The rate follows a line whose speed changes. These cafes are measured while it does, or soon
// after.

import random
import /packet { Packet }
import /settings { Settings, default_settings }
import /shaper { Shaper }
import ./cafe { Cafe, Phase, draw_route, games_per_second, max_rate, ten_stations }
import ./helpers { draw, ms, second }

const least_speed = 3_000_000

fn draw_cafe(edit rng: random.Rng, phases: [Phase]) -> Cafe {
  Cafe {
    phases,
    buffer: draw(edit rng, [64_000, 128_000, 400_000, 2_000_000]),
    uploads: if rng.below(2) == 0 { ten_stations } else { [1, 100] },
    stream: draw(edit rng, [0, 0, 5_000_000, 25_000_000]),
    servers: draw(edit rng, [1, 1, 4]),
    jitter: 1 + rng.below(7500),
  }
}

test "games stay quick and the line is used while its speed moves by up to a tenth each second" (
  seed: u32,
) {
  var rng = random.new(seed), phases = List<Phase>()
  route = draw_route(edit rng)
  var speed = least_speed + rng.below(max_rate - least_speed)
  for time in 0..60 {
    phases.push(Phase { start: time * second, speed, route })
    speed = (speed * (90 + rng.below(21)) / 100).clamp(least_speed, max_rate)
  }

  outcome = draw_cafe(edit rng, phases).measure(20 * second, 60 * second)
  expect outcome.median_lag < 10 * ms and outcome.nine_in_ten_lag < 60 * ms
  expect outcome.games_dropped == 0 and outcome.games_lost <= games_per_second * 40 / 500
  expect outcome.longest_game_wait <= 15 * ms
  expect outcome.percent_used >= 85
}

test "ten seconds after the speed leaps up or down, games are quick and the line is used" (
  seed: u32,
) {
  var rng = random.new(seed)
  route = draw_route(edit rng)
  slow = least_speed + rng.below(draw(edit rng, [1, 5_000_000]))
  fast = max_rate - rng.below(draw(edit rng, [1, 12_000_000]))
  (before, after) = if rng.below(2) == 0 { (slow, fast) } else { (fast, slow) }
  leap_at = (20_000 + rng.below(20_000)) * ms
  cafe = draw_cafe(edit rng, [
    Phase { start: 0, speed: before, route },
    Phase { start: leap_at, speed: after, route },
  ])

  // Each cut waits for a round trip, and through the largest modem that takes five seconds.
  settled_at = leap_at + (if after < before and cafe.buffer > 400_000 { 45 } else { 10 }) * second
  outcome = cafe.measure(settled_at, settled_at + 10 * second)
  expect outcome.median_lag < 10 * ms and outcome.nine_in_ten_lag < 40 * ms
  expect outcome.games_lost == 0
  expect outcome.percent_used >= 85
}

test "an upload takes a clear line to the highest rate within a minute, from any lowest rate" (
  seed: u32,
) {
  var rng = random.new(seed)
  lowest = 1 + rng.below(draw(edit rng, [1, 100, 10_000, 1_000_000]))
  size = u32(draw(edit rng, [576, 1500, 1500, 65_535]))
  ping_gap = (5 + rng.below(70)) * ms
  var shaper = Shaper.new(Settings {
    ..default_settings(1, lowest, max_rate),
    max_packet_size: size,
    burst: size + 2500,
  })

  // The upload always has one packet waiting.
  packet = Packet { id: 0, flow: 0, size, station: 0 }
  _ = shaper.enqueue(packet, 0)
  var now = 0
  while shaper.rate() < max_rate {
    now += ms
    expect now < 60 * second
    if now % ping_gap == 0 { shaper.report_round_trip(0, u32(30 * ms), now) }
    while shaper.next(now) is :send(_) { _ = shaper.enqueue(packet, now) }
  }
}
