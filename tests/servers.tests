// What the rate does when only some servers answer late.

import /settings { Settings, default_settings }
import /shaper { Shaper }
import ./cafe { Cafe, Phase, max_rate, min_rate, ms, second }

const start_rate = 10_000_000

// At one second, each of three servers has reported 30 ms.
fn with_three_servers() -> Shaper {
  var shaper = Shaper.new(Settings { ..default_settings(30, min_rate, max_rate), start_rate })
  for server in 0..3 { _ = report(edit shaper, server, 30, at: second) }
  shaper
}

// Returns the rate afterward.
fn report(edit shaper: Shaper, server: Int, round_trip_in_ms: Int, at: Int) -> Int {
  shaper.report_round_trip(u8(server), u32(round_trip_in_ms * ms), at)
  shaper.rate()
}

test "late round trips don't cut the rate until 250 ms after another server's prompt one" {
  var shaper = with_three_servers()
  for (server, time) in [(1, 1050), (2, 1100), (1, 1150), (2, 1200)] {
    expect report(edit shaper, server, 70, at: time * ms) == start_rate
  }

  (time, rate) = each((1250 * ms, 9_000_000), (1250 * ms - 1, start_rate))
  expect report(edit shaper, 1, 70, at: time) == rate
}

test "erratic servers don't cost the line while one is steady" {
  servers = each(3, 4)
  cafe = Cafe {
    phases: [Phase { start: 0, speed: 10_000_000 }],
    buffer: 400_000,
    uploads: [1],
    servers,
    erratic_servers: servers - 1,
  }

  expect cafe.measure(60 * second, 120 * second).percent_used >= 85
}

test "with four steady servers, games are quick again after the line slows" {
  cafe = Cafe {
    phases: [Phase { start: 0, speed: 10_000_000 }, Phase { start: 60 * second, speed: 3_000_000 }],
    buffer: 400_000,
    uploads: [1],
    servers: 4,
  }

  expect cafe.measure(80 * second, 100 * second).median_lag < 10 * ms
}
