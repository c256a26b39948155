// Whatever the line has been through, the cafe is well again a minute later.

import ./cafe { Cafe, Outcome, Phase, ms, second }

const ten_stations: List<Int> = List.filled(10, 4)

// The line is under the lowest rate from second 30 to second 60.
fn dip(speed: Int) -> List<Phase> {
  [
    Phase { start: 0, speed },
    Phase { start: 30 * second, speed: 1_500_000 },
    Phase { start: 60 * second, speed },
  ]
}

fn expect_well(outcome: Outcome) {
  expect outcome.median_lag < 10 * ms
  expect outcome.nine_in_ten_lag < 30 * ms
  expect outcome.games_lost == 0
  expect outcome.percent_used >= 85
}

test "games are quick again after a dip" {
  cafe = Cafe { phases: dip(4_000_000), buffer: 128_000, uploads: ten_stations }
  expect_well(cafe.measure(120 * second, 240 * second))
}

test "one upload gets its share again after a dip, beside a hundred" {
  cafe = Cafe { phases: dip(4_000_000), buffer: 400_000, uploads: [1, 100] }
  outcome = cafe.measure(120 * second, 240 * second)
  expect_well(outcome)
  expect outcome.speeds[..2].all(speed => speed >= 1_400_000)
}

test "one upload gets its share again after a dip, beside a stream that ignores loss" {
  cafe = Cafe { phases: dip(4_000_000), buffer: 400_000, uploads: [1], stream: 5_000_000 }
  outcome = cafe.measure(120 * second, 240 * second)
  expect_well(outcome)
  expect outcome.speeds.all(speed => speed >= 1_400_000)
}

test "a route that got longer during a dip is told apart from the queue" {
  phases: List<Phase> = [
    Phase { start: 0, speed: 3_000_000 },
    Phase { start: 30 * second, speed: 1_500_000 },
    Phase { start: 45 * second, speed: 1_500_000, route: 70 * ms },
    Phase { start: 60 * second, speed: 3_000_000, route: 70 * ms },
  ]

  cafe = Cafe { phases, buffer: 64_000, uploads: ten_stations }
  expect_well(cafe.measure(120 * second, 240 * second))
}

test "a longer route is learned" {
  phases: List<Phase> = [
    Phase { start: 0, speed: 10_000_000 },
    Phase { start: 45 * second, speed: 10_000_000, route: 70 * ms },
  ]

  cafe = Cafe { phases, buffer: 128_000, uploads: ten_stations }
  expect_well(cafe.measure(120 * second, 240 * second))
}

test "a healthy line is nearly all used" {
  phases: List<Phase> = [Phase { start: 0, speed: 4_000_000 }]
  cafe = Cafe { phases, buffer: 128_000, uploads: ten_stations }
  outcome = cafe.measure(120 * second, 240 * second)
  expect_well(outcome)
  expect outcome.percent_used >= 95
}
