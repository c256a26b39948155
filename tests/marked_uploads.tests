// What PCs that all keep marking their uploads do to station 0, which has no upload to keep its
// queue from emptying.

import random
import ./cafe { Cafe, Phase }
import ./helpers { draw, ms, second }
import ./router { Router, marked, plain }
import ./senders { Sender, Tally, always_new, game, tally, uploader, uploaders }

// They start a second apart.
fn marked_uploaders(count: Int) -> List<Sender> {
  uploaders(count)
    .map(sender => Sender { ..sender, is_marked: true, start: sender.station * second })
}

test "a PC that pauses between packets gets its share beside marked uploads" {
  (count, least) = each((9, 2450), (4, 4900), (2, 4900))
  pauser = Sender { station: 0, sizes: [1500], pace: :pauses(10 * ms) }
  tallies = tally(5_000_000, [pauser] + marked_uploaders(count), 30 * second, 90 * second)
  expect tallies[0].waits.size >= least
}

test "a game is quick beside twenty marked uploads, and from its first packet if it's marked" {
  (is_marked, from) = each((false, 35), (true, 30))
  player = Sender { ..game(0), is_marked, start: 30 * second }
  played = tally(2_000_000, [player] + marked_uploaders(20), from * second, 90 * second)[0]
  expect played.lost == 0 and played.longest_wait() <= 10 * ms
}

test "a lone upload to a far server keeps its speed when all the other PCs mark theirs" {
  count = each(10, 2)
  cafe = Cafe {
    phases: [Phase { start: 0, speed: 10_000_000, route: 150 * ms }],
    buffer: 400_000,
    uploads: [1] + List.filled(count, 4),
  }

  // Stations 0 to 3 only play, and station 4 has the lone upload.
  cheats = List.filled_by(count, i => 5 + i)
  unmarked = cafe.measure(90 * second, 180 * second).speeds[0]
  with_marks = Cafe { ..cafe, cheats }.measure(90 * second, 180 * second).speeds[0]
  expect 10 * with_marks >= 9 * unmarked
}

// Runs station 0's sender beside from 1 to 20 uploaders, which start in the first second, and some
// marked games. Returns its tally from a second after that.
fn tally_beside_uploads(seed: u32, sender: Sender, are_marked: Bool) -> Tally {
  var rng = random.new(seed), senders: List<Sender> = [sender]
  count = 1 + rng.below(draw(edit rng, [3, 20]))
  for station in 1..=count {
    size = draw(edit rng, [1500, 1500, 500 + rng.below(1001)])
    upload = Sender { ..uploader(station), sizes: [size, size], start: rng.below(second) }
    senders.push(Sender { ..upload, is_marked: are_marked })

    // A lone upload whose queue empties leaves the line idle, and so starts again with a new lead.
    if count > 1 and rng.below(3) == 0 {
      senders[station] = Sender {
        ..senders[station],
        sizes: [size],
        pace: :pauses(0),
        flows: always_new,
      }
    }
  }

  for station in 21..21 + rng.below(4) {
    senders.push(Sender { ..game(station), is_marked: true, start: rng.below(second) })
  }

  tally(5_000_000, senders, 2 * second, 8 * second)[0]
}

test "a PC that pauses is sent as much whether or not the uploads are marked" (seed: u32) {
  var rng = random.new(Int(seed) + (1 << 32))
  sizes = List.filled(1 + rng.below(3), draw(edit rng, [1500, 100 + rng.below(1401)]))
  pauser = Sender { station: 0, sizes, pace: :pauses(rng.below(50 * ms)) }
  unmarked = tally_beside_uploads(seed, pauser, are_marked: false)
  with_marks = tally_beside_uploads(seed, pauser, are_marked: true)

  // A marked upload wins a tie, so one more of its packets may come between these, taking 2.4 ms.
  usual_cycle = 6 * second * sizes.sum() / unmarked.bytes
  cycle = 6 * second * sizes.sum() / with_marks.bytes
  expect 9 * (cycle - 2400) <= 10 * usual_cycle
}

test "a game never waits for a marked upload that has had its lead" (seed: u32) {
  player = Sender { ..game(0), is_marked: seed % 2 == 0, start: 1900 * ms }
  played = tally_beside_uploads(seed, player, are_marked: true)

  // It and the three other games take 160 microseconds each.
  expect played.lost == 0 and played.longest_wait() <= 4 * 160
}

test "two marked uploads that have used their leads take turns with a new unmarked one" {
  var router = Router.new()
  for station in [1, 2] { router.offer(marked(station, 0), count: 20) }
  for _ in 0..6 { expect router.send_stations(2) == [1, 2] }
  router.offer(plain(0, 0), count: 5)
  expect router.send_stations(9) == [0, 0, 1, 2, 0, 1, 2, 0, 1]
}

// Station 1 offers another marked packet each time that one of its own is sent.
fn send_beside_upload(edit router: Router, count: Int) -> List<u16> {
  List.filled_by(count, _ => {
    packet = router.send()
    if packet.station == 1 { router.offer(packet) }
    packet.station
  })
}

test "a lone marked upload only gets a new lead if it leaves the line idle" {
  (kept_waiting, second_place) = each((1, 3), (2, 0))
  var router = Router.new()
  router.offer(marked(1, 0), count: kept_waiting)
  _ = send_beside_upload(edit router, 10)
  for place in [3, second_place] {
    router.offer(plain(0, 0))
    expect send_beside_upload(edit router, 10).find(0) == place
  }
}
