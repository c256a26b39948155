test "delay is what a round trip takes beyond the least" {
  var baseline = Baseline.new(50_000, 0)
  expect baseline.observe(80_000, false, 1) == 30_000
  expect baseline.observe(40_000, false, 2) == 0
  expect baseline.observe(80_000, false, 3) == 40_000
}

test "a longer route is learned in 40 seconds, or in four at the lowest rate" {
  (is_at_min_rate, seconds) = each((false, 40), (true, 4))
  var baseline = Baseline.new(30_000, 0)
  for second in 1..seconds {
    expect baseline.observe(90_000, is_at_min_rate, second * 1_000_000) == 60_000
  }

  expect baseline.observe(90_000, is_at_min_rate, seconds * 1_000_000) == 0
}

test "small moves of the baseline add up to a shift, which is told once" {
  var baseline = Baseline.new(50_000, 0)
  _ = baseline.observe(43_000, false, 1)
  expect baseline.take_shift(jitter: 7000) == 0
  _ = baseline.observe(42_000, false, 2)
  expect baseline.take_shift(jitter: 7000) == -8000 and baseline.take_shift(jitter: 7000) == 0

  for second in 1..=4 { _ = baseline.observe(90_000, true, second * 1_000_000) }
  expect baseline.take_shift(jitter: 7000) == 48_000
}
