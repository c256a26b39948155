import ./settings { default_settings }
import ./tests/router { Router, plain }

// At this rate a byte takes a microsecond.
const rate = 8_000_000

fn cafe_settings() -> Settings {
  Settings {
    ..default_settings(20, rate / 8, 2 * rate),
    start_rate: rate,
    max_packet_size: 1500,
    burst: 1500,
  }
}

test "packets leave at the rate, and the shaper says when" {
  var router = Router.new(cafe_settings())
  expect router.shaper.next(0) == :idle
  router.offer_numbered(station: 0, flow: 0, count: 2)
  expect router.shaper.next(0) == :send(plain(0, 0, id: 0))
  expect router.shaper.next(0) == :wait_until(1500)
    and router.shaper.next(1499) == :wait_until(1500)
  expect router.shaper.next(1500) == :send(plain(0, 0, id: 1))
  expect router.shaper.next(1500) == :idle
}

test "a station with many flows gets the same as a station with one" {
  var router = Router.new(cafe_settings())
  for flow in 0..each(1, 2, 100) { router.offer(plain(0, flow), count: 5) }
  router.offer(plain(1, 0), count: 5)
  expect router.send_stations(10) == [0, 1, 0, 1, 0, 1, 0, 1, 0, 1]
}

test "a station's flows share its bytes evenly" {
  var router = Router.new(cafe_settings())
  router.offer(plain(0, 1), count: 100)
  router.offer(plain(0, 2, size: 500), count: 100)
  expect router.send_many(40).count(sent => sent.flow == 1) == 10
}

test "a game goes before other stations' uploads, and needn't wait for a large packet's time" {
  var router = Router.new(cafe_settings())
  for station in 0..10 { router.offer(plain(station, 0), count: 10) }
  _ = router.send_many(25)
  now = router.now
  expect router.shaper.next(now) == :wait_until(now + 1500)

  game = plain(station: 19, flow: 0, size: 100)
  expect router.shaper.enqueue(game, now) == :queued
  expect router.shaper.next(now) == :wait_until(now + 100)
  expect router.shaper.next(now + 100) == :send(game)
}

test "a game goes before its own station's uploads" {
  var router = Router.new(cafe_settings())
  for flow in 0..10 { router.offer(plain(0, flow), count: 10) }
  _ = router.send_many(25)
  router.offer(plain(0, 99, size: 100))
  expect router.send().flow == 99
}

test "a game still goes before its own station's uploads while other flows come and go" {
  var router = Router.new(Settings { ..cafe_settings(), queue_limit: 100_000 })
  for flow in 0..3 { router.offer(plain(0, flow), count: 10_000) }
  for lookup in 100..400 {
    _ = router.send_many(7)
    for flow in [lookup, 99] { router.offer(plain(0, flow, size: 100)) }
    expect router.send_flows(2) == [u64(lookup), 99]
  }
}

test "a station that keeps opening flows gives its upload a turn for each full packet of theirs" {
  var router = Router.new(Settings { ..cafe_settings(), queue_limit: 100_000 })
  router.offer(plain(0, 0), count: 1000)
  var last_sent_at = 0
  for newcomer in 1..3000 {
    router.offer(plain(0, newcomer, size: 60))
    while router.send().flow == 0 { last_sent_at = newcomer }
    expect newcomer - last_sent_at <= 1500 / 60
  }
}

test "a queue that stays long loses packets, which cost its station nothing" {
  var router = Router.new(cafe_settings())
  router.offer_numbered(station: 0, flow: 0, count: 1000)
  for flow in 0..500 { router.offer_numbered(station: 1, flow, count: 1) }
  sent = router.send_many(200)
  expect router.now == 199 * 1500

  // The upload's packets leave 3 ms apart, and it has drops at about 108, 208 and 279 ms.
  ids = sent.filter(packet => packet.station == 0).map(packet => packet.id)
  expect ids.size == 100 and ids.is_sorted() and ids.last() == 102
  expect router.shaper.stations[1].packet_count(:ordinary) == 400
}

test "a full queue drops the oldest packet of that station's longest flow" {
  var router = Router.new(Settings { ..cafe_settings(), queue_limit: 6 })
  router.offer_numbered(station: 1, flow: 7, count: 6)
  router.offer_numbered(station: 0, flow: 1, count: 2)
  router.offer_numbered(station: 0, flow: 2, count: 4)
  expect router.shaper.enqueue(plain(0, 3, size: 100), 0) == :displaced(plain(0, 2, id: 0))
  expect router.shaper.enqueue(plain(0, 2, id: 4), 0) == :displaced(plain(0, 2, id: 1))
  expect router.send_many(12).count(sent => sent.station == 1) == 6
  expect router.shaper.next(1_000_000) == :idle
}

test "a queue that's full of one-packet flows refuses more, but only for that station" {
  var router = Router.new(Settings { ..cafe_settings(), queue_limit: 3 })
  for flow in 0..3 { router.offer(plain(0, flow)) }
  expect router.shaper.enqueue(plain(station: 0, flow: each(0, 9)), 0) == :queue_full
  expect router.shaper.enqueue(plain(station: 1, flow: 0), 0) == :queued
}

test "delay upstream lowers the rate, and packets then leave further apart" {
  var router = Router.new(cafe_settings())
  router.shaper.report_round_trip(server: 0, round_trip: 30_000, now: 30_000)
  for i in 0..3 {
    router.shaper.report_round_trip(server: 0, round_trip: 230_000, now: 300_000 + i * 50_000)
  }

  expect router.shaper.rate() == rate / 2

  router.offer(plain(0, 0), count: 2)
  expect router.shaper.next(400_000) is :send(_)
  expect router.shaper.next(400_000) == :wait_until(403_000)
}

test "a distant server isn't taken for a queue" {
  var shaper = Shaper.new(cafe_settings())
  shaper.report_round_trip(server: 0, round_trip: 5000, now: 0)
  for i in 0..20 {
    shaper.report_round_trip(server: 1, round_trip: 250_000, now: i * 50_000)
  }

  expect shaper.rate() == rate
}

test "a probe gives the rate back, less a cut for any queue that it found" {
  (round_trip, rate_after) = each((230_000, rate), (130_000, rate / 4 * 3))
  var shaper = Shaper.new(cafe_settings())
  shaper.report_round_trip(server: 0, round_trip: 230_000, now: 0)
  shaper.report_round_trip(server: 0, round_trip: 230_000, now: 20_000_000)
  expect shaper.rate() == shaper.settings.min_rate

  for i in 1..=11 {
    shaper.report_round_trip(server: 0, round_trip: u32(round_trip), now: 20_000_000 + i * 50_000)
  }

  expect shaper.rate() == rate_after
}

// Reports a server's round trip every 50 ms, and says whether a probe was seen.
fn Shaper.ping(edit self, round_trip: u32, count: Int, server: u8 = 0) -> Bool {
  var has_probed = false
  for _ in 0..count {
    @report_round_trip(server, round_trip, @pacer.now + 50_000)
    has_probed = has_probed or @probe.is_holding()
  }

  has_probed
}

fn at_min_rate() -> Shaper {
  Shaper.new(Settings { ..cafe_settings(), start_rate: rate / 8 })
}

test "a new server is only probed for if the rate is above the lowest" {
  var fast = Shaper.new(cafe_settings()), slow = at_min_rate()
  expect fast.ping(30_000, count: 1000) and not slow.ping(30_000, count: 1000)
}

test "a baseline that moves by more than half the target is probed" {
  (round_trip, is_probed) = each((22_500, false), (22_499, true), (37_500, false), (37_501, true))
  var shaper = at_min_rate()
  _ = shaper.ping(30_000, count: 1)
  expect shaper.ping(u32(round_trip), count: 1000) == is_probed
}

test "a longer route is learned in four seconds at the lowest rate, but not in a probe" {
  var slow = at_min_rate(), probing = Shaper.new(cafe_settings())
  _ = slow.ping(30_000, count: 1)
  _ = slow.ping(40_000, count: 80)
  expect slow.servers[0].baseline.least == 40_000

  while not probing.ping(30_000, count: 1) {}
  for _ in 0..2 {
    probing.report_round_trip(0, 50_000, probing.pacer.now + 2_000_000)
  }

  expect probing.probe.is_holding() and probing.servers[0].baseline.least == 30_000
}

test "a probe that finds a queue goes on for a round trip for each other server" {
  var shaper = Shaper.new(cafe_settings())
  for server in 1..6 { _ = shaper.ping(40_000, count: 1, u8(server)) }
  while not shaper.ping(40_000, count: 1) {}
  for heard in 0..=5 {
    shaper.report_round_trip(0, 30_000, shaper.pacer.now + 200_000)
    expect shaper.probe.is_holding() == (heard < 5)
  }
}

test "the rate rises while an upload waits, even if it's too low to send a packet" {
  var router = Router.new(default_settings(1, min_rate: 1, max_rate: 20_000_000))
  router.offer(plain(0, 0), count: 10)
  expect router.shaper.next(0) is :send(_) and router.shaper.next(0) is :send(_)
  expect router.shaper.next(0) is :wait_until(_)
  _ = router.shaper.ping(30_000, count: 600)
  expect router.shaper.next(router.shaper.pacer.now) is :send(_)
}

test "a low rate doesn't rise for packets that needn't wait for it" {
  var router = Router.new(default_settings(1, min_rate: 64_000, max_rate: 20_000_000))
  router.offer(plain(0, 0), count: each(0, 10))
  _ = router.shaper.ping(30_000, count: 600)
  expect router.shaper.rate() == 64_000
}

fn at_ten_megabits() -> Shaper {
  Shaper.new(Settings { ..default_settings(1, 2_000_000, 20_000_000), start_rate: 10_000_000 })
}

// Asks an empty shaper what to send, and returns its rate after that.
fn Shaper.rate_after_asking(edit self, now: Micros) -> Int {
  expect @next(now) == :idle
  @rate()
}

test "three seconds with no report from any server take the rate to its lowest" {
  var shaper = at_ten_megabits()
  shaper.report_round_trip(server: 0, round_trip: 30_000, now: 1_000_000)
  shaper.report_round_trip(server: 1, round_trip: 30_000, now: 3_000_000)
  expect shaper.rate_after_asking(5_999_999) == 10_000_000
  expect shaper.rate_after_asking(6_000_000) == 2_000_000
  shaper.report_round_trip(server: 0, round_trip: 30_000, now: 7_000_000)
  expect shaper.rate() == 2_000_000
}

test "a shaper that has never had a report keeps its starting rate" {
  var shaper = at_ten_megabits()
  expect shaper.rate_after_asking(600_000_000) == 10_000_000
}

test "a silence in which nobody asks what to send leaves the rate alone" {
  var shaper = at_ten_megabits()
  for now in [1_000_000, 10_000_000] { shaper.report_round_trip(0, 30_000, now) }
  expect shaper.rate_after_asking(10_000_000) == 10_000_000
}

test "a send time that was given before a silence stays good" {
  var router = Router { shaper: at_ten_megabits(), now: 3_999_900 }
  router.shaper.report_round_trip(server: 0, round_trip: 30_000, now: 1_000_000)
  router.offer(plain(0, 0), count: 5)
  times = router.run_until(5_000_000).map(((_, time)) => time)
  expect router.dropped.is_empty()
  expect times == [3_999_900, 3_999_900, 4_000_289, 4_006_288, 4_012_288]
}

test "a probe that was under way in a silence doesn't bring the old rate back" {
  var shaper = at_ten_megabits()
  for now in 1_000_000..=21_000_000 by 50_000 { shaper.report_round_trip(0, 30_000, now) }
  expect shaper.probe.is_holding()
  expect shaper.rate_after_asking(24_000_000) == 2_000_000

  for i in 0..40 { shaper.report_round_trip(0, 30_000, 26_000_000 + i * 50_000) }
  expect not shaper.probe.is_holding() and shaper.rate() == 2_000_000
}

test "only asking what to send lowers the rate in a silence" {
  var shaper = at_ten_megabits()
  shaper.report_round_trip(server: 0, round_trip: 30_000, now: 0)
  expect shaper.enqueue(plain(0, 0), 3_000_000) == :queued and shaper.discard() is not none
  expect shaper.rate() == 10_000_000

  // The clock has stepped back, so it's still the time of the `enqueue`.
  expect shaper.rate_after_asking(1) == 2_000_000
}

test "a report whose clock has stepped back counts from the latest time so far" {
  var shaper = at_ten_megabits()
  _ = shaper.next(5_000_000)
  shaper.report_round_trip(server: 0, round_trip: 30_000, now: 1_000_000)
  expect shaper.rate_after_asking(7_999_999) == 10_000_000
  expect shaper.rate_after_asking(8_000_000) == 2_000_000
}

test "asking early in a silence puts a packet off, but keeps what it had earned" {
  var router = Router.new(cafe_settings())
  router.shaper.report_round_trip(server: 0, round_trip: 30_000, now: 0)
  router.offer(plain(0, 0), count: 2)
  expect router.shaper.next(2_999_000) is :send(_)
    and router.shaper.next(2_999_000) == :wait_until(3_000_500)
  expect router.shaper.next(3_000_000) == :wait_until(3_000_000 + 500 * 8)
}

test "discarding hands back every waiting packet at once" {
  var router = Router.new(cafe_settings())
  router.offer_numbered(station: 3, flow: 0, count: 3)
  _ = router.send()
  for id in 1..3 { expect router.shaper.discard() == plain(3, 0, id: id) }
  expect router.shaper.discard() is none and router.shaper.next(0) == :idle
}

test "a packet that can't be right is refused" {
  var shaper = Shaper.new(cafe_settings())
  expect shaper.enqueue(plain(station: 20, flow: 0), 0) == :unknown_station
  expect shaper.enqueue(plain(station: 19, flow: 0, size: each(0, 1501)), 0) == :bad_size
  expect shaper.next(0) == :idle
}

test "settings that can't work are refused" {
  good = cafe_settings()
  expect Shaper.new(Settings { ..good, station_count: 0 }) fails :no_stations
  expect Shaper.new(Settings { ..good, max_packet_size: each(0, 1501) }) fails :bad_sizes
  expect Shaper.new(Settings { ..good, queue_limit: 0 }) fails :no_room
  expect Shaper.new(Settings { ..good, game_queue_limit: 0 }) fails :no_room
  expect Shaper.new(Settings {
    ..good,
    start_rate: each(rate / 8 - 1, 2 * rate + 1),
  }) fails :bad_rates

  (min_rate, max_rate) = each((0, 1), (-1, -1), (2, 1), (1, Int.max_value()))
  expect Shaper.new(default_settings(1, min_rate, max_rate)) fails :bad_rates
}

test "the default settings are the ones that the owner is told" {
  expect default_settings(30, 2_000_000, 20_000_000) == Settings {
    station_count: 30,
    min_rate: 2_000_000,
    start_rate: 2_000_000,
    max_rate: 20_000_000,
    delay_target: 15_000,
    max_packet_size: 1514,
    burst: 1514 + 2500,
    queue_limit: 1000,
    game_queue_limit: 100,
  }
}
