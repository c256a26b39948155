// What PCs that all keep marking their uploads do to station 0, which has no upload to keep its
// queue from emptying.

import ./cafe { Cafe, Phase, ms, second }
import ./senders { Sender, game, tally, uploaders }

// They start a second apart.
fn marked_uploaders(count: Int) -> List<Sender> {
  uploaders(count)
    .map(sender => Sender { ..sender, is_marked: true, start: sender.station * second })
}

test "a PC that pauses between packets gets its share beside marked uploads" {
  (count, least) = each((9, 2450), (4, 4900), (2, 4900))
  pauser = Sender { station: 0, sizes: [1500], pace: :pauses(10 * ms) }
  tallies = tally(5_000_000, [pauser] + marked_uploaders(count), 30 * second, 90 * second)
  expect tallies[0].waits.size >= least
}

test "a game is quick beside twenty marked uploads, and from its first packet if it's marked" {
  (is_marked, from) = each((false, 35), (true, 30))
  player = Sender { ..game(0), is_marked, start: 30 * second }
  played = tally(2_000_000, [player] + marked_uploaders(20), from * second, 90 * second)[0]
  expect played.lost == 0 and played.longest_wait() <= 10 * ms
}

test "a lone upload to a far server keeps its speed when all the other PCs mark theirs" {
  count = each(10, 2)
  cafe = Cafe {
    phases: [Phase { start: 0, speed: 10_000_000, route: 150 * ms }],
    buffer: 400_000,
    uploads: [1] + List.filled(count, 4),
  }

  // Stations 0 to 3 only play, and station 4 has the lone upload.
  cheats = List.filled_by(count, i => 5 + i)
  unmarked = cafe.measure(90 * second, 180 * second).speeds[0]
  marked = Cafe { ..cafe, cheats }.measure(90 * second, 180 * second).speeds[0]
  expect 10 * marked >= 9 * unmarked
}
