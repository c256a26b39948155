// What short flows, one after another, do to the other flows of their PC, which is station 0.

import ./cafe { ms, second }
import ./senders { Sender, always_new, game, tally, uploader, uploaders }

const rate = 5_000_000

// Offers these packets in another flow as soon as the last have come back.
fn short_flows(sizes: [Int], flows: Int = always_new) -> Sender {
  Sender { station: 0, sizes, pace: :pauses(0), flows }
}

test "short flows don't starve a game on their PC" {
  run = each(
    short_flows([1500]),
    short_flows([1500, 1500]),
    Sender { ..short_flows([1500]), is_marked: true },
    short_flows([1500], flows: 20),
  )

  player = Sender { ..game(0), is_marked: run.is_marked }
  played = tally(rate, [player, run] + uploaders(9), 0, 60 * second)[0]
  expect played.lost == 0 and played.longest_wait() <= 100 * ms
}

test "short flows share their PC evenly with an upload" {
  run = each(short_flows([1500]), short_flows([1500, 1500]), short_flows([100]))
  tallies = tally(rate, [uploader(0), run] + uploaders(9), 0, 60 * second)
  total = tallies[0].bytes + tallies[1].bytes
  expect 40 * total <= 100 * tallies[0].bytes <= 60 * total
}

test "with no short flows, a game beside an upload only waits for its PC's turn" {
  player = Sender { ..game(0), start: second }
  played = tally(rate, [player, uploader(0)] + uploaders(9), 0, 60 * second)[0]
  expect played.lost == 0 and played.median_wait() < 15 * ms and played.longest_wait() < 50 * ms
}
