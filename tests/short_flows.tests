// What short flows, one after another, do to the other flows of their PC, which is station 0.

import random
import /packet { Packet }
import /settings { Settings }
import ./helpers { draw, ms, second }
import ./router { Router, marked, plain, steady_settings }
import ./senders { Sender, Tally, always_new, game, tally, uploader, uploaders }

const rate = 5_000_000

// Offers these packets in another flow as soon as the last have come back.
fn short_flows(sizes: [Int], flows: Int = always_new) -> Sender {
  Sender { station: 0, sizes, pace: :pauses(0), flows }
}

test "short flows don't starve a game on their PC" {
  run = each(
    short_flows([1500]),
    short_flows([1500, 1500]),
    Sender { ..short_flows([1500]), is_marked: true },
    short_flows([1500], flows: 20),
  )

  player = Sender { ..game(0), is_marked: run.is_marked }
  played = tally(rate, [player, run] + uploaders(9), 0, 60 * second)[0]
  expect played.lost == 0 and played.longest_wait() <= 100 * ms
}

test "short flows share their PC evenly with an upload" {
  run = each(short_flows([1500]), short_flows([1500, 1500]), short_flows([100]))
  tallies = tally(rate, [uploader(0), run] + uploaders(9), 0, 60 * second)
  total = tallies[0].bytes + tallies[1].bytes
  expect 40 * total <= 100 * tallies[0].bytes <= 60 * total
}

test "with no short flows, a game beside an upload only waits for its PC's turn" {
  player = Sender { ..game(0), start: second }
  played = tally(rate, [player, uploader(0)] + uploaders(9), 0, 60 * second)[0]
  expect played.lost == 0 and played.median_wait() < 15 * ms and played.longest_wait() < 50 * ms
}

// Flows of up to four packets, whose numbers are new or reused.
fn draw_run(edit rng: random.Rng) -> Sender {
  sizes = List.filled_by(1 + rng.below(4), _ => {
    draw(edit rng, [60, 100, 1500, 40 + rng.below(460), 40 + rng.below(1461)])
  })

  short_flows(sizes, flows: draw(edit rng, [always_new, always_new, 2 + rng.below(4), 20, 200]))
}

// Small packets in flows that keep coming back are just what several games would send.
fn looks_like_games(run: Sender) -> Bool {
  run.flows < always_new and run.sizes.all(size => size <= 504)
}

// Runs station 0's senders beside some other busy PCs, and leaves out the first second.
fn tally_beside(busy: Int, senders: [Sender], is_marked: Bool) -> List<Tally> {
  own = senders.map(sender => Sender { ..sender, is_marked })
  tally(rate, own + uploaders(busy), second, 8 * second)
}

test "each run of short flows gets about as much as each upload on its PC" (seed: u32) {
  var rng = random.new(seed)
  runs = List.filled_by(draw(edit rng, [1, 1, 2, 4]), _ => draw_run(edit rng))
  uploads = List.filled(1 + rng.below(4), uploader(0))
  tallies = tally_beside(rng.below(5), runs + uploads, is_marked: rng.below(2) == 0)

  // Runs can't be told apart, so it's only together that they get their shares.
  for_each_run = tallies[..runs.size].sum(run => run.bytes) / runs.size
  most_percent = if runs.any(looks_like_games) { 175 } else { 125 }
  for upload in tallies[runs.size..runs.size + uploads.size] {
    expect 75 * upload.bytes <= 100 * for_each_run <= most_percent * upload.bytes
  }
}

test "however short flows are timed, an upload gets half of what it would beside one flow" (
  seed: u32,
) {
  var rng = random.new(seed)
  pause = rng.below(draw(edit rng, [100, 3 * ms, 30 * ms]))
  run = Sender { ..draw_run(edit rng), pace: :pauses(pause) }
  uploads = List.filled(1 + rng.below(8), uploader(0))
  (busy, is_marked) = (rng.below(10), rng.below(2) == 0)
  beside_run = tally_beside(busy, uploads + [run], is_marked)[0]
  beside_one = tally_beside(busy, uploads + [uploader(0)], is_marked)[0]
  expect 2 * beside_run.bytes >= beside_one.bytes
}

test "short flows cost a game on their PC no packet, and only a turn or two" (seed: u32) {
  var rng = random.new(seed)
  pause = rng.below(draw(edit rng, [1, 3 * ms, 30 * ms, 300 * ms]))
  run = Sender { ..draw_run(edit rng), pace: :pauses(pause) }
  uploads = List.filled(rng.below(7), uploader(0))
  (busy, is_marked) = (rng.below(10), rng.below(2) == 0)
  beside_run = tally_beside(busy, [game(0), run] + uploads, is_marked)[0]
  beside_one = tally_beside(busy, [game(0), uploader(0)] + uploads, is_marked)[0]

  expect beside_run.lost == 0

  // A game that arrives in the pause of such a run can be taken for its next flow.
  if pause > 0 and looks_like_games(run) { return }

  // In a turn of station 0's, each busy PC is sent a full packet. A run that pauses may be light
  // itself, and so take another.
  turn = (busy + 1) * 1514 * 8 * second / rate
  turns = if pause == 0 { 1 } else { 2 }
  expect beside_run.longest_wait() <= beside_one.longest_wait() + turns * turn
}

test "flows that are small and then large, in step, don't starve an upload" {
  var router = Router.new(Settings { ..steady_settings(), queue_limit: 100_000 })
  router.offer(plain(0, 0), count: 5000)
  var uploaded = 0, run_bytes = 0
  for visit in 0..800 {
    sizes: List<Int> = if visit / 20 % 2 == 0 { [60] } else { [60, 1500] }
    for size in sizes { router.offer(plain(0, 1 + visit % 20, size)) }
    for size in sizes {
      while router.send().flow == 0 { uploaded += 1500 }
      run_bytes += size
    }
  }

  // They look like games as they begin, so the upload is only promised half of its share.
  expect 4 * uploaded >= uploaded + run_bytes
}

// Flows 1 to 3 are uploads, and flow 1 has had one more turn than the others.
fn with_three_uploads() -> Router {
  var router = Router.new()
  for flow in 1..=3 { router.offer(plain(0, flow), count: 10) }
  expect router.send_flows(7) == [1, 2, 3, 1, 2, 3, 1]
  router
}

fn offer_and_send(edit router: Router, packet: Packet) {
  router.offer(packet)
  expect router.send() == packet
}

test "a new flow starts from where the last short flow finished" {
  (size, order) = each((1500, [u64(2), 3, 5, 1]), (1499, [u64(5), 2, 3, 1]))
  var router = with_three_uploads()
  offer_and_send(edit router, plain(0, 4, size))
  router.offer(plain(0, 5, size: 100))
  expect router.send_flows(4) == order
}

test "a marked short flow leaves no debt for an unmarked one" {
  var router = with_three_uploads()
  offer_and_send(edit router, marked(0, 4))
  router.offer(plain(0, 5, size: 100))
  expect router.send_flows(4) == [5, 2, 3, 1]
}

test "a flow that comes back takes over a debt unless its packets were small last time" {
  (size, order) = each((500, [u64(9), 2, 3, 1]), (501, [u64(2), 3, 9, 1]))
  var router = with_three_uploads()
  router.offer(plain(0, 9, size))
  expect router.send_flows(7) == [9, 2, 3, 1, 2, 3, 1]
  offer_and_send(edit router, plain(0, 4))
  router.offer(plain(0, 9, size: 100))
  expect router.send_flows(4) == order
}

test "a game's occasional large packet takes over a debt, unless the game is marked" {
  (is_marked, order) = each((false, [u64(2), 3, 9, 1]), (true, [u64(9), 2, 3, 1]))
  var router = with_three_uploads()
  router.offer(Packet { ..plain(0, 9, size: 100), is_marked })
  expect router.send_flows(7) == [9, 2, 3, 1, 2, 3, 1]
  offer_and_send(edit router, plain(0, 4))
  router.offer(Packet { ..plain(0, 9, size: 700), is_marked })
  expect router.send_flows(4) == order
}

test "only the first of two new flows takes over a debt" {
  var router = with_three_uploads()
  offer_and_send(edit router, plain(0, 4))
  for flow in [5, 6] { router.offer(plain(0, flow)) }
  expect router.send_flows(4) == [6, 2, 3, 5]
}

test "clearing a station forgets its short flows' debt" {
  var router = with_three_uploads()
  offer_and_send(edit router, plain(0, 4))
  _ = router.clear(0)
  for flow in [5, 6] { router.offer(plain(0, flow)) }
  expect router.send_flows(2) == [5, 6]
}

// With debts alone it would wait for 525 turns, until each run had been sent a full packet.
test "sweeps give an upload its turns beside many runs of tiny flows at once" {
  var router = Router.new(), last_sent_at = 0
  router.offer(plain(0, 0))
  for flow in 1..=21 { router.offer(plain(0, flow, size: 60)) }
  for turn in 22..3000 {
    is_upload = router.send().flow == 0
    router.offer(if is_upload { plain(0, 0) } else { plain(0, turn, size: 60) })
    if is_upload { last_sent_at = turn }
    expect turn - last_sent_at <= 110
  }
}
