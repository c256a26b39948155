// The rules on how round trips steer the rate. As in proved.stet, the shaper may start in any
// state, and any other calls may come between the reports.

part of proved

const second = 1_000_000

// Says that a baseline will be `least` or more by 41 seconds after `start`, if no round trip since
// has been shorter, and the last was at `heard_at`.
spec fn is_learning(shaper: Shaper, server: u8, least: u32, start: Int, heard_at: Int) -> Bool {
  baseline = shaper.baselines.get(server) else return heard_at == start
  (heard_at == start or heard_at - baseline.window_start < 20 * second)
    and (baseline.window_start <= start or baseline.least_in_window >= least)
    and (baseline.window_start <= start + 21 * second or baseline.least >= least)
}

// If a server is reported at least once a second, and its round trips all take `least` or more,
// then from 41 seconds on none of that is taken for delay.
pub fn learns_a_longer_route(
  edit shaper: Shaper,
  calls: [Call],
  server: u8,
  least: u32,
) -> ProofOnly<Bool> {
  claim result

  spec start = shaper.pacer.now
  spec var heard_at = start, is_longer = true
  for call in calls {
    invariant start <= heard_at <= shaper.pacer.now
    invariant not is_longer or is_learning(shaper, server, least, start, heard_at)

    _ = make(edit shaper, call)
    if call is :report(reported, round_trip, _) and reported == server {
      spec is_longer = is_longer and round_trip >= least and shaper.pacer.now - heard_at <= second
      spec heard_at = shaper.pacer.now
    }
  }

  proof_only(
    not is_longer or heard_at < start + 41 * second or shaper.baselines[server].least >= least
  )
}
