// What the rate does when only some servers answer late.

import /settings { Settings, default_settings }
import /shaper { Shaper }
import ./cafe { Cafe, Phase, max_rate, min_rate }
import ./helpers { ms, second }

const start_rate = 10_000_000

// At one second, each of three servers has reported 30 ms.
fn with_three_servers() -> Shaper {
  var shaper = Shaper.new(Settings { ..default_settings(30, min_rate, max_rate), start_rate })
  for server in 0..3 { _ = report(edit shaper, server, 30, at: second) }
  shaper
}

// Returns the rate afterward.
fn report(edit shaper: Shaper, server: Int, round_trip_in_ms: Int, at: Int) -> Int {
  shaper.report_round_trip(u8(server), u32(round_trip_in_ms * ms), at)
  shaper.rate()
}

test "late round trips don't cut the rate until 250 ms after another server's prompt one" {
  var shaper = with_three_servers()
  for (server, time) in [(1, 1050), (2, 1100), (1, 1150), (2, 1200)] {
    expect report(edit shaper, server, 70, at: time * ms) == start_rate
  }

  (time, rate) = each((1250 * ms, 9_000_000), (1250 * ms - 1, start_rate))
  expect report(edit shaper, 1, 70, at: time) == rate
}

test "a server's prompt round trip stops counting as soon as it has a late one" {
  var shaper = with_three_servers()
  for (server, time) in [(1, 1030), (2, 1060), (1, 1090)] {
    expect report(edit shaper, server, 70, at: time * ms) == start_rate
  }

  expect report(edit shaper, 0, 70, at: 1120 * ms) == 9_000_000
}

test "a round trip that's just on the target puts off a cut, and one just over it doesn't" {
  (round_trip, reports_before_cut) = each((45_000, 4), (45_001, 1))
  var shaper = Shaper.new(Settings { ..default_settings(30, min_rate, max_rate), start_rate })
  for server in 0..2 { _ = report(edit shaper, server, 30, at: second) }
  shaper.report_round_trip(0, u32(round_trip), 1300 * ms)
  for index, time in [1350, 1400, 1450, 1500, 1550] {
    rate = report(edit shaper, 1, 70, at: time * ms)
    expect rate == if index < reports_before_cut { start_rate } else { 9_000_000 }
  }
}

test "the cut is for the least delay in the whole run, however long it was put off" {
  var shaper = with_three_servers()
  for (round_trip, time) in [(230, 1050), (130, 1100), (230, 1150), (230, 1200)] {
    expect report(edit shaper, 1, round_trip, at: time * ms) == start_rate
  }

  expect report(edit shaper, 1, 230, at: 1250 * ms) == 7_500_000
}

test "a probe still cuts for a queue that it finds, though every server is prompt" {
  var shaper = with_three_servers()
  expect report(edit shaper, 3, 230, at: 21 * second) == min_rate
  for ping in 1..20 {
    _ = report(edit shaper, 3, 130, at: 21 * second + ping * 50 * ms)
  }

  expect shaper.rate() == 7_500_000
}

test "erratic servers don't cost the line while one is steady" {
  servers = each(3, 4)
  cafe = Cafe {
    phases: [Phase { start: 0, speed: 10_000_000 }],
    buffer: 400_000,
    uploads: [1],
    servers,
    erratic_servers: servers - 1,
  }

  expect cafe.measure(60 * second, 120 * second).percent_used >= 85
}

test "with four steady servers, games are quick again after the line slows" {
  cafe = Cafe {
    phases: [Phase { start: 0, speed: 10_000_000 }, Phase { start: 60 * second, speed: 3_000_000 }],
    buffer: 400_000,
    uploads: [1],
    servers: 4,
  }

  expect cafe.measure(80 * second, 100 * second).median_lag < 10 * ms
}
