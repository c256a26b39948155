// What marking a packet does. A full packet takes a millisecond here, and times are in
// microseconds.

import random
import /packet { Packet }
import /settings { Settings, default_settings }
import ./cafe { Cafe, Phase }
import ./helpers { draw, ms, second }
import ./router { Router, marked, plain, steady_settings }

test "a marked packet goes before 200 new flows of its own station" {
  var router = Router.new()
  for flow in 0..200 { router.offer(plain(0, flow)) }
  router.offer(marked(0, 200, size: 100))
  expect router.send() == marked(0, 200, size: 100) and router.now == 0
  expect router.send() == plain(0, 0) and router.now == 67
}

test "a flow's kind comes from the packet that found it empty, and each packet keeps its mark" {
  var router = Router.new()
  (a, b) = (plain(0, 1, size: 100, id: 1), marked(0, 1, size: 100, id: 2))
  (c, d) = (marked(0, 2, size: 100, id: 3), plain(0, 2, size: 100, id: 4))
  for packet in [a, b, c, d] { router.offer(packet) }

  is_shutdown = each(false, true)
  for packet in [c, d, a, b] {
    expect if is_shutdown { router.shaper.discard() == packet } else { router.send() == packet }
  }

  // Now that they've been empty, the flows can change kinds.
  for packet in [d, b] { router.offer(packet) }
  for packet in [b, d] { expect router.send() == packet }
}

test "a marked upload leaves its station's other flows a quarter" {
  var router = Router.new()
  router.offer(plain(0, 1), count: 20)
  router.offer(marked(0, 2), count: 20)
  expect router.send_marks(13) == "GGGGOGGGOGGGO"
}

test "the allowance is whole whenever no ordinary packet is waiting" {
  var router = Router.new()
  router.offer(marked(0, 2), count: 30)
  expect router.send_marks(6) == "GGGGGG"
  for _ in 0..2 {
    router.offer(plain(0, 1, size: 1))
    expect router.send_marks(5) == "GGGGO"
  }
}

test "an overdrawn allowance has to be earned back, and no more than four packets are saved" {
  var router = Router.new()
  router.offer(plain(0, 1, size: 100), count: 100)
  expect router.send_marks(10) == "O".repeat(10)
  router.offer(marked(0, 2, size: 1400), count: 10)
  expect router.send_marks(16) == "GGGGGOOOOGOOOOOG"
}

test "a game flow whose queue stays long loses packets, which use no allowance" {
  var router = Router.new(Settings { ..steady_settings(), game_queue_limit: 1000 })
  router.offer(plain(0, 1), count: 1000)
  router.offer(marked(0, 2), count: 1000)
  expect router.send_marks(601) == "G" + "GGGO".repeat(150)
  expect router.dropped.has(marked(0, 2)) and router.dropped.has(plain(0, 1))
}

test "each kind has a room of its own" {
  var router = Router.new(Settings { ..steady_settings(), queue_limit: 3, game_queue_limit: 2 })
  for flow in 0..3 { router.offer(plain(0, flow)) }
  expect router.shaper.enqueue(plain(0, 3), 0) == :queue_full
  for id in 0..2 { router.offer(marked(0, 4, id: id)) }
  expect router.shaper.enqueue(marked(0, 4, id: 2), 0) == :displaced(marked(0, 4, id: 0))

  // The game's flow is the longest, but only a packet of its own kind can displace from it.
  expect router.shaper.enqueue(plain(0, 3), 0) == :queue_full
  expect router.shaper.enqueue(marked(0, 0), 0) == :queue_full

  for packet in [marked(0, 4, id: 1), marked(0, 4, id: 2), plain(0, 0), plain(0, 1), plain(0, 2)] {
    expect router.shaper.discard() == packet
  }

  expect router.shaper.discard() is none
}

test "a full room of one-packet game flows refuses more, and leaves the uploads alone" {
  var router = Router.new(Settings { ..steady_settings(), game_queue_limit: 2 })
  router.offer(plain(0, 9), count: 5)
  for flow in 0..2 { router.offer(marked(0, flow)) }
  expect router.shaper.enqueue(each(marked(0, 2), plain(0, 1)), 0) == :queue_full
  router.offer(marked(0, 9))
}

test "the rate rises while a game packet waits for it" {
  var router = Router.new(default_settings(1, min_rate: 1, max_rate: 20_000_000))
  router.offer(marked(0, 0), count: 10)
  expect router.send_marks(2) == "GG" and router.shaper.next(0) is :wait_until(_)
  for ping in 1..=600 { router.shaper.report_round_trip(0, 30_000, ping * 50_000) }
  expect router.shaper.next(30_000_000) is :send(_)
}

test "a marked packet doesn't wait for its station's turn on the line" {
  var router = Router.new()
  for station in 0..20 { router.offer(plain(station, 0), count: 4) }
  _ = router.send_marks(20)
  expect router.send() == plain(0, 0) and router.now == 20_000
  router.offer(marked(0, 1, size: 100))
  expect router.send() == marked(0, 1, size: 100) and router.now == 20_067
}

test "marking everything buys four earlier turns, and no more of the line" {
  var router = Router.new()
  router.offer(plain(1, 0), count: 30)
  for flow in 0..30 { router.offer(marked(0, flow)) }
  marks = router.send_marks(44)
  expect marks.starts_with("GGGG") and marks[..24].count("G") == 14 and marks.count("G") == 24
}

test "a marked upload doesn't get a new lead each time that another station pauses" {
  var router = Router.new()
  router.offer(marked(0, 0), count: 60)
  expect router.send_marks(10) == "G".repeat(10)
  router.offer(plain(1, 0))
  expect router.send_marks(10) == "GGGOGGGGGG"
  for _ in 0..5 {
    router.offer(plain(1, 0))
    expect router.send_marks(6) == "OGGGGG"
  }
}

test "a station that got ahead has its whole lead again once the line has been idle" {
  var router = Router.new()
  router.offer(plain(1, 0))
  router.offer(marked(0, 0), count: 7)
  expect router.send_marks(8) == "GGGGGOGG"
  router.offer(plain(1, 0))
  router.offer(marked(0, 0), count: 3)
  expect router.send_marks(4) == "GGGO"
}

test "playing on a quiet line uses none of the lead" {
  var router = Router.new(steady_settings(2_000_000)), sent = List<(Packet, Int)>()
  for time in 0..3_000_000 by 8000 {
    if time % 16_000 == 0 { router.offer(marked(30, 0, size: 100, id: time)) }
    if time == 1_000_000 {
      for station in 0..30 { router.offer(plain(station, 0), count: 20) }
    }

    sent.append(router.run_until(time + 8000))
  }

  waits = sent.filter(((packet, _)) => packet.is_marked).map(((packet, at)) => at - Int(packet.id))
  expect waits.size == 188 and waits.all(wait => wait <= 1000)
}

test "an unmarked player goes before ordinary uploads, however far a marked one has got ahead" {
  var router = Router.new()
  for station in 0..10 { router.offer(plain(station, 0), count: 10) }
  router.offer(marked(10, 0), count: 10)
  _ = router.send_marks(each(16..40))
  router.offer(plain(30, 0, size: 100))
  expect router.send() == plain(30, 0, size: 100)
}

test "a game packet that's past its station's allowance has no lead" {
  var router = Router.new()
  router.offer(plain(0, 0))
  router.offer(marked(0, 1), count: 4)
  expect router.send_marks(4) == "GGGG"
  router.offer(marked(0, 1, size: 100))
  router.offer(plain(1, 0))
  expect router.send() == plain(1, 0)
}

type FloodEvent = offer(Packet) | log_out(Int)

// Station 0 plays a marked game at this `percent` of its share, while `flood` says what else
// happens in each millisecond. Returns how many ordinary packets went while one of the game's was
// waiting.
fn count_overtakes(
  stations: Int,
  size: Int,
  percent: Int,
  flood: fn(Int) -> List<FloodEvent>,
) -> Int {
  var router = Router.new(Settings { ..steady_settings(), queue_limit: 50 })
  gap = (size * stations * 100 * ms).ceil_div(1500 * percent)
  var waiting = 0, overtakes = 0
  while router.now < 2 * second {
    if router.now % gap == 0 {
      router.offer(marked(0, 0, size))
      waiting += 1
    }

    if router.now % ms == 0 {
      for event in flood(router.now / ms) {
        match event {
          :offer(packet) => router.try_offer(packet)
          :log_out(station) => _ = router.clear(station)
        }
      }
    }

    until = min((router.now + 1).round_up(gap), (router.now + 1).round_up(ms))
    for sent in router.run_until(until) {
      if sent.0 == marked(0, 0, size) { waiting -= 1 }
      if waiting > 0 and not sent.0.is_marked { overtakes += 1 }
    }
  }

  expect not router.dropped.has(marked(0, 0, size))
  overtakes
}

test "a steady game under half of its share goes before all floods, its own PC's too" (seed: u32) {
  var rng = random.new(seed)
  stations = 1 + rng.below(30)
  size = draw(edit rng, [60, 100, 1500, 1 + rng.below(1500)])
  percent = draw(edit rng, [49, 1 + rng.below(49)])

  // Some of the stations flood at the start of each period, and their queues may empty in between.
  period = 1 + rng.below(300)
  overtakes = count_overtakes(stations, size, percent, time => {
    var events = List<FloodEvent>()
    if time % period != 0 { return events }
    for station in 0..stations {
      flows = draw(edit rng, [1, 4, 1_000_000])
      sizes = [1500, draw(edit rng, [1500, 1 + rng.below(1500)])]
      for _ in 0..draw(edit rng, [0, 1, 3, 1 + period / 4]) {
        events.push(:offer(plain(station, 1 + rng.below(flows), draw(edit rng, sizes))))
      }
    }

    events
  })

  expect overtakes == 0
}

test "a steady game under half of its share goes before floods that keep being cleared" (
  seed: u32,
) {
  var rng = random.new(seed)
  stations = 2 + rng.below(29)
  size = draw(edit rng, [60, 100, 1500, 1 + rng.below(1500)])
  period = 1 + rng.below(100)
  overtakes = count_overtakes(stations, size, percent: 49, time => {
    var events = List<FloodEvent>()
    if time % period != 0 { return events }
    for station in 0..stations {
      if station > 0 and rng.below(4) > 0 {
        events.push(:log_out(station))
        events.push(:offer(plain(station, 0)))
      }

      for _ in 0..draw(edit rng, [0, 1, 3, 8]) { events.push(:offer(plain(station, 1))) }
    }

    events
  })

  expect overtakes == 0
}

// Station 0 plays a marked game on a steady line.
fn cafe_with(uploads: [Int]) -> Cafe {
  phases: List<Phase> = [Phase { start: 0, speed: 5_000_000 }]
  Cafe { phases, buffer: 400_000, uploads, has_marked_game: true }
}

fn expect_quick_and_fair(cafe: Cafe) {
  outcome = cafe.measure(60 * second, 120 * second)
  expect outcome.median_lag < 10 * ms and outcome.nine_in_ten_lag < 30 * ms
  expect outcome.games_lost == 0 and outcome.percent_used >= 85
  (player, other) = (outcome.speeds[0], outcome.speeds[1])
  expect 10 * max(player, other) <= 11 * min(player, other)
}

test "a marked game is quick on one of twenty uploading PCs" {
  expect_quick_and_fair(cafe_with(List.filled(20, 2)))
}

test "a marked game is quick beside 200 uploads on its own PC" {
  expect_quick_and_fair(cafe_with([200, 1]))
}

test "a marked game loses nothing to its own PC's flood of new flows" {
  expect_quick_and_fair(Cafe { ..cafe_with([0, 1]), flood: 15_000_000 })
}

test "a PC that marks its uploads gets no more of the line, and doesn't slow a marked game" {
  expect_quick_and_fair(Cafe { ..cafe_with([8, 8]), cheats: [1] })
}

test "marking its uploads doesn't help a PC against a lone upload, whose queue often empties" {
  phases: List<Phase> = [Phase { start: 0, speed: 5_000_000, route: 150 * ms }]
  cafe = Cafe { ..cafe_with([1, 30]), phases }
  honest = cafe.measure(60 * second, 120 * second).speeds[1]
  cheating = Cafe { ..cafe, cheats: [1] }.measure(60 * second, 120 * second).speeds[1]
  expect 100 * cheating <= 102 * honest
}
