// What clearing a station does. A full packet takes a millisecond here, and times are in
// microseconds.

import random
import /packet { Packet }
import /settings { Settings }
import ./helpers { draw }
import ./router { Router, marked, plain, steady_settings }

test "a station's packets come back in order with their marks, and the others keep theirs" {
  var router = Router.new()
  (a, b, c) = (plain(0, 1, id: 1), plain(0, 1, id: 2), marked(0, 2, id: 3))
  (d, e) = (plain(1, 0, id: 4), plain(1, 0, id: 5))
  for packet in [a, b, c, d, e] { router.offer(packet) }

  cleared = router.clear(0)
  expect cleared.size == 3 and cleared.has(c) and cleared.filter(it => it.flow == 1) == [a, b]
  expect router.run_until(1001) == [(d, 0), (e, 1000)] and router.shaper.next(1001) == :idle
}

test "clearing frees a station's room" {
  var router = Router.new(Settings { ..steady_settings(), queue_limit: 3 })
  for flow in 0..3 { router.offer(plain(0, flow)) }
  expect router.shaper.enqueue(plain(0, 3), 0) == :queue_full
  expect router.clear(0).size == 3

  for flow in 0..3 { router.offer(plain(0, flow, id: 1)) }
  for flow in 0..3 { expect router.shaper.discard() == plain(0, flow, id: 1) }
  expect router.shaper.discard() is none
}

test "a cleared flow may change its kind" {
  var router = Router.new()
  router.offer(marked(0, 1))
  expect router.clear(0) == [marked(0, 1)]
  for packet in [plain(0, 1), marked(0, 2)] { router.offer(packet) }
  expect router.run_until(2000) == [(marked(0, 2), 0), (plain(0, 1), 1000)]
}

test "a cleared station has its whole allowance" {
  var router = Router.new()
  router.offer(plain(0, 1), count: 20)
  router.offer(marked(0, 2), count: 20)
  expect router.send_marks(4) == "GGGG" and router.now == 3000
  expect router.clear(0).size == 36

  router.offer(plain(0, 1), count: 20)
  router.offer(marked(0, 2), count: 20)
  expect router.send_marks(9) == "GGGGOGGGO"
}

test "clearing doesn't wait for the rate, uses none of it and gives none back" {
  var router = Router.new()
  for id in 0..2 { router.offer(plain(0, 0, id: id)) }
  expect router.shaper.next(0) == :send(plain(0, 0)) and router.shaper.next(0) == :wait_until(1000)
  expect router.clear(0) == [plain(0, 0, id: 1)] and router.shaper.next(0) == :idle

  router.offer(plain(1, 0, size: 100))
  expect router.send() == plain(1, 0, size: 100) and router.now == 67
}

test "nothing comes back from a station that's empty or doesn't exist" {
  var router = Router.new()
  router.offer(plain(1, 0), count: 2)
  expect router.clear(0).is_empty() and router.clear(each(40, 65_535)).is_empty()
  expect router.run_until(2000) == [(plain(1, 0), 0), (plain(1, 0), 1000)]
}

test "a station that's partly cleared has a lead only while its next packet is a game packet" {
  var router = Router.new()
  router.offer(plain(1, 0), count: 9)
  router.offer(plain(0, 1))
  router.offer(marked(0, 2))
  expect router.shaper.clear(0) == marked(0, 2)
  expect router.send() == plain(1, 0)

  // Its allowance runs out, and is whole again once its ordinary packet has gone.
  router.offer(marked(0, 2), count: 5)
  expect router.send_marks(4) == "GGGG" and router.shaper.clear(0) == plain(0, 1)
  expect router.send() == marked(0, 2)
}

test "a cleared station has its whole lead" {
  var router = Router.new()
  router.offer(plain(1, 0))
  router.offer(marked(0, 0), count: 30)
  expect router.send_marks(6) == "GGGGGO" and router.now == 5000
  expect router.clear(0).size == 25

  router.offer(plain(1, 0), count: 30)
  router.offer(marked(0, 0), count: 30)
  expect router.send_marks(4) == "GGGG"
}

test "a station that had nothing waiting starts afresh too, but only once none is left" {
  var router = Router.new()
  router.offer(plain(0, 0), count: 3)
  _ = router.send_marks(2)
  if each(false, true) { _ = router.send() } else { expect router.shaper.clear(0) is not none }

  is_cleared = each(false, true)
  if is_cleared { expect router.shaper.clear(0) is none }
  for station in 0..2 { router.offer(plain(station, 0)) }
  expect router.send().station == if is_cleared { 0 } else { 1 }
}

test "a cleared station's flows are forgotten" {
  var router = Router.new()
  is_marked = each(false, true)
  (used, unused) = (Packet { ..plain(0, 1), is_marked }, Packet { ..plain(0, 2), is_marked })
  router.offer(used, count: 5)
  _ = router.send_marks(3)
  _ = router.clear(0)
  for packet in [used, unused] { router.offer(packet) }
  expect router.send() == used
}

test "clearing keeps what's been learned about the line, and doesn't notice a silence" {
  var router = Router.new(Settings { ..steady_settings(), min_rate: 1_000_000 })
  router.shaper.report_round_trip(0, 30_000, 30_000)
  for i in 0..3 {
    router.shaper.report_round_trip(0, 230_000, 300_000 + i * 50_000)
  }

  router.now = 4_000_000
  router.offer(plain(0, 0))

  before = copy router.shaper
  expect router.clear(0).size == 1 and router.shaper.rate() == 6_000_000
  expect router.shaper.servers == before.servers and router.shaper.probe == before.probe
  expect router.shaper.speed == before.speed and router.shaper.pacer == before.pacer
}

// Says that station 0 is treated just as station 39 would be, which has never been used, when it
// and two others make drawn offers.
fn is_like_new(router: Router, seed: u32) -> Bool {
  departures(router, 0, seed) == departures(router, 39, seed)
}

// Returns each packet's id with the time that it left.
fn departures(start: Router, customer: Int, seed: u32) -> List<(u64, Int)> {
  var router = copy start, rng = random.new(seed), sent = List<(Packet, Int)>()
  percent_marked = draw(edit rng, [0, 50, 100])
  for id in 1..=60 {
    station = draw(edit rng, [customer, customer, 1, 2])
    packet = plain(station, rng.below(3), draw(edit rng, [100, 1500, 1500]), id)
    router.offer(Packet { ..packet, is_marked: rng.below(100) < percent_marked })
    if rng.below(10) == 0 {
      sent.append(router.run_until(router.now + rng.below(10_000)))
    }
  }

  sent.append(router.run_until(router.now + 60_000))
  sent.map(((packet, time)) => (packet.id, time))
}

test "on a quiet line, each new customer is treated as a new station would be" (seed: u32) {
  var router = Router.new(), rng = random.new(seed)
  for _ in 0..5 {
    router.offer(plain(1, 0), count: 1 + rng.below(10))
    router.offer(plain(0, 1), count: rng.below(20))
    router.offer(marked(0, 2), count: rng.below(20))
    _ = router.run_until(router.now + rng.below(30_000))
    for station in [1, 0] { _ = router.clear(station) }
    expect is_like_new(router, seed)
  }
}

// Stations 1 to 19 upload, and so does station 0, from when this many packets have been sent.
fn busy_line(joins_after: Int, is_marked: Bool = false) -> Router {
  var router = Router.new()
  for station in 1..20 { router.offer(plain(station, 0), count: 40) }
  _ = router.send_marks(joins_after)
  router.offer(Packet { ..plain(0, 0), is_marked }, count: 40)
  router
}

test "among uploads that began with the last customer's, a new one is treated as a new station" {
  var router = busy_line(joins_after: 0, is_marked: each(false, true))
  _ = router.send_marks(each(0..70))
  _ = router.clear(0)
  expect is_like_new(router, seed: u32(each(0..6)))
}

test "a new customer's first packet goes before the uploads, whenever the last one's began" {
  var router = busy_line(joins_after: each(0, 1, 19, 30))

  // An upload is light too, until it has been sent a packet.
  _ = router.send_marks(each(20..70))
  _ = router.clear(0)
  packet = plain(0, 0, size: each(100, 1500))
  router.offer(packet)
  expect router.send() == packet
}

test "a new customer has a whole lead on a busy line, whenever the last one's marked upload began" {
  var router = busy_line(joins_after: each(0, 1, 19, 30), is_marked: true)
  _ = router.send_marks(each(0..70))
  _ = router.clear(0)
  router.offer(marked(0, 0), count: 30)
  expect router.send_marks(4) == "GGGG"
}

test "logging out after every packet doesn't take the line" {
  (packet, most) = each((plain(0, 0), 4), (marked(0, 0), 12))
  var router = Router.new(), beyond = 0, most_beyond = 0
  router.offer(plain(1, 0), count: 90)
  for _ in 0..90 {
    router.offer(packet)
    beyond = max(beyond + if router.send() == packet { 1 } else { -1 }, 0)
    most_beyond = max(most_beyond, beyond)
    _ = router.clear(0)
  }

  expect most_beyond == most
}

test "a station that couldn't be put all the way back catches up as the others are sent" {
  var router = Router.new()
  router.offer(plain(1, 0), count: 90)
  for _ in 0..20 {
    router.offer(marked(0, 0))
    _ = router.send()
    _ = router.clear(0)
  }

  expect not is_like_new(router, seed: 0)
  _ = router.send_marks(7)
  expect is_like_new(router, seed: u32(each(0..6)))
}

test "the next customer doesn't wait for a torrent's leftovers" {
  var router = Router.new(steady_settings(5_000_000))
  for station in 0..20 {
    for flow in 0..1000 { router.offer(plain(station, flow)) }
  }

  _ = router.send_marks(each(20, 21, 30, 101))
  expect router.clear(0).size > 990
  (first, time) = (plain(0, 0, size: 100), router.now)
  router.offer(first)
  expect router.send() == first and router.now == time + 160
}
