// What clearing a station does. A full packet takes a millisecond here, and times are in
// microseconds.

import /settings { Settings }
import ./router { Router, marked, plain, steady_settings }

test "a station's packets come back in order with their marks, and the others keep theirs" {
  var router = Router.new()
  (a, b, c) = (plain(0, 1, id: 1), plain(0, 1, id: 2), marked(0, 2, id: 3))
  (d, e) = (plain(1, 0, id: 4), plain(1, 0, id: 5))
  for packet in [a, b, c, d, e] { router.offer(packet) }

  cleared = router.clear(0)
  expect cleared.size == 3 and cleared.has(c) and cleared.filter(it => it.flow == 1) == [a, b]
  expect router.run_until(1001) == [(d, 0), (e, 1000)] and router.shaper.next(1001) == :idle
}

test "clearing frees a station's room" {
  var router = Router.new(Settings { ..steady_settings(), queue_limit: 3 })
  for flow in 0..3 { router.offer(plain(0, flow)) }
  expect router.shaper.enqueue(plain(0, 3), 0) == :queue_full
  expect router.clear(0).size == 3

  for flow in 0..3 { router.offer(plain(0, flow, id: 1)) }
  for flow in 0..3 { expect router.shaper.discard() == plain(0, flow, id: 1) }
  expect router.shaper.discard() is none
}

test "a cleared flow may change its kind" {
  var router = Router.new()
  router.offer(marked(0, 1))
  expect router.clear(0) == [marked(0, 1)]
  for packet in [plain(0, 1), marked(0, 2)] { router.offer(packet) }
  expect router.run_until(2000) == [(marked(0, 2), 0), (plain(0, 1), 1000)]
}

test "a cleared station has its whole allowance" {
  var router = Router.new()
  router.offer(plain(0, 1), count: 20)
  router.offer(marked(0, 2), count: 20)
  expect router.send_marks(4) == "GGGG" and router.now == 3000
  expect router.clear(0).size == 36

  router.offer(plain(0, 1), count: 20)
  router.offer(marked(0, 2), count: 20)
  expect router.send_marks(9) == "GGGGOGGGO"
}

test "clearing doesn't wait for the rate, uses none of it and gives none back" {
  var router = Router.new()
  for id in 0..2 { router.offer(plain(0, 0, id: id)) }
  expect router.shaper.next(0) == :send(plain(0, 0)) and router.shaper.next(0) == :wait_until(1000)
  expect router.clear(0) == [plain(0, 0, id: 1)] and router.shaper.next(0) == :idle

  router.offer(plain(1, 0, size: 100))
  expect router.send() == plain(1, 0, size: 100) and router.now == 67
}

test "nothing comes back from a station that's empty or doesn't exist" {
  var router = Router.new()
  router.offer(plain(1, 0), count: 2)
  expect router.clear(0).is_empty() and router.clear(each(40, 65_535)).is_empty()
  expect router.run_until(2000) == [(plain(1, 0), 0), (plain(1, 0), 1000)]
}

test "a station that's partly cleared has a lead only while its next packet is a game packet" {
  var router = Router.new()
  router.offer(plain(1, 0), count: 9)
  router.offer(plain(0, 1))
  router.offer(marked(0, 2))
  expect router.shaper.clear(0) == marked(0, 2)
  expect router.send() == plain(1, 0)

  // Its allowance runs out, and is whole again once its ordinary packet has gone.
  router.offer(marked(0, 2), count: 5)
  expect router.send_marks(4) == "GGGG" and router.shaper.clear(0) == plain(0, 1)
  expect router.send() == marked(0, 2)
}
