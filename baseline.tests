test "delay is what a round trip takes beyond the least" {
  var baseline = Baseline.new(50_000, 0)
  expect baseline.observe(80_000, false, 1) == 30_000
  expect baseline.observe(40_000, false, 2) == 0
  expect baseline.observe(80_000, false, 3) == 40_000
}

test "a longer route is learned in two minutes, or in four seconds at the lowest rate" {
  (is_at_min_rate, seconds) = each((false, 120), (true, 4))
  var baseline = Baseline.new(30_000, 0)
  for second in 1..seconds {
    expect baseline.observe(90_000, is_at_min_rate, second * 1_000_000) == 60_000
  }

  expect baseline.observe(90_000, is_at_min_rate, seconds * 1_000_000) == 0
}
