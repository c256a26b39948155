// What README.md says about choosing `burst` and `max_rate`.

import /settings { Settings, default_settings }
import ./helpers { ms, second }
import ./router { Router, plain }

test "a router that wakes every 10 ms only fills the line if the burst covers that time" {
  defaults = Settings { ..default_settings(1, 2_000_000, 20_000_000), start_rate: 10_000_000 }
  (burst, percent_used) = each((defaults.burst, 24), (1514 + 12_500, 100))
  var router = Router.new(Settings { ..defaults, burst }), bytes = 0
  for now in 0..10 * second by 10 * ms {
    router.now = now
    for _ in 0..10 { router.try_offer(plain(0, 0)) }
    for (packet, _) in router.run_until(now + 1) { bytes += packet.size }
  }

  expect 100 * 8 * bytes / (10 * 10_000_000) == percent_used
}

test "the default burst grows with the highest rate, whatever the rate is now" {
  (max_rate, sent_at_once) = each((1_000_000_000, 84), (6_000_000, 1))
  var router = Router.new(default_settings(1, 5_000_000, max_rate))
  router.offer(plain(0, 0), count: 100)
  expect router.run_until(1).size == sent_at_once
}
