// The rules on how round trips steer the rate. As in proved.stet, a shaper that's passed in may
// start in any state, and any other calls may come between the reports.

part of proved

const second = 1_000_000

// Says that a baseline will be `least` or more by 41 seconds after `start`, if no round trip since
// has been shorter, and the last was at `heard_at`.
spec fn is_learning(shaper: Shaper, server: u8, least: u32, start: Int, heard_at: Int) -> Bool {
  baseline = shaper.servers.get(server)?.baseline else return heard_at == start
  (heard_at == start or heard_at - baseline.window_start < 20 * second)
    and (baseline.window_start <= start or baseline.least_in_window >= least)
    and (baseline.window_start <= start + 21 * second or baseline.least >= least)
}

// If a server is reported at least once a second, and its round trips all take `least` or more,
// then from 41 seconds on none of that is taken for delay.
pub fn learns_a_longer_route(
  edit shaper: Shaper,
  calls: [Call],
  server: u8,
  least: u32,
) -> ProofOnly<Bool> {
  claim result

  spec start = shaper.pacer.now
  spec var heard_at = start, is_longer = true
  for call in calls {
    invariant start <= heard_at <= shaper.pacer.now
    invariant not is_longer or is_learning(shaper, server, least, start, heard_at)

    _ = make(edit shaper, call)
    if call is :report(reported, round_trip, _) and reported == server {
      spec is_longer = is_longer and round_trip >= least and shaper.pacer.now - heard_at <= second
      spec heard_at = shaper.pacer.now
    }
  }

  proof_only(
    not is_longer
      or heard_at < start + 41 * second
      or shaper.servers[server].baseline.least >= least
  )
}

// Round trips to one server, which are reported at most `gap` apart.
pub data SteadyLine { server: u8, least: u32, gap: Int } where 0 <= gap <= second

// Says that a probe which was under way at `from` will be over in time, if the line stays steady
// and it watches for `patience` times the target.
spec fn is_ending(
  shaper: Shaper,
  line: SteadyLine,
  from: Int,
  heard_at: Int,
  patience: Int,
) -> Bool {
  target = Int(shaper.settings.delay_target)
  longest = line.least + target / 2
  watch_time = patience * target + longest + 8 * line.gap

  // The baseline can fall just once more, which starts the watching again.
  baseline = shaper.servers.get(line.server)?.baseline else return false
  may_fall = baseline.least_at_shift > longest
  deadline = from + longest + line.gap + if may_fall { watch_time } else { 2 * watch_time }
  match shaper.probe.phase {
    :slowing(since) => since <= from and heard_at <= from + longest
    :watching(since) => since + patience * target + longest + line.gap <= deadline
      and heard_at + (shaper.probe.awaited + 1) * line.gap <= deadline
    :unstarted | :resting(_) => true
  }
}

// Where a server's baseline was when it last moved by more than half of `delay_target`.
spec fn level_of(shaper: Shaper, server: u8) -> Int {
  shaper.servers.get(server)?.baseline.least_at_shift else 0
}

// Say that round trips go to one server, and differ by at most half of `delay_target`. From 41
// seconds on, no probe lasts longer than 3 round trips, 48 times `delay_target` and 17 gaps. That's
// 12 times, if no baseline has fallen since the last probe ended.
pub fn ends_each_probe(edit shaper: Shaper, calls: [Call], line: SteadyLine) -> ProofOnly<Bool> {
  claim result

  spec target = Int(shaper.settings.delay_target)
  spec longest = line.least + target / 2
  spec start = shaper.pacer.now
  spec var heard_at = start, held_from = start, is_steady = true
  spec var has_fallen = shaper.probe.has_seen_fall, targets = 12
  for call in calls {
    invariant not is_steady or is_learning(shaper, line.server, line.least, start, heard_at)
    invariant not is_steady
      or heard_at == start
      or shaper.servers[line.server].baseline.least <= longest
    invariant not is_steady or heard_at == start or is_ending(shaper, line, held_from, heard_at, 24)
    invariant not is_steady
      or heard_at == start
      or has_fallen
      or is_ending(shaper, line, held_from, heard_at, 6)
    invariant has_fallen == shaper.probe.has_seen_fall

    spec before = shaper
    spec is_timed = shaper.probe.is_holding() and heard_at >= start + 41 * second
    _ = make(edit shaper, call)
    if call is :report(server, round_trip, _) {
      spec is_steady = is_steady
        and server == line.server
        and line.least <= round_trip <= longest
        and shaper.pacer.now - heard_at <= line.gap
      spec heard_at = shaper.pacer.now
      spec held_from = if is_timed { held_from } else { heard_at }
      spec has_fallen = has_fallen or level_of(shaper, server) < level_of(before, server)
      spec targets = if has_fallen { 48 } else { 12 }
      spec has_ended = before.probe.is_holding() and not shaper.probe.is_holding()
      spec has_fallen = has_fallen and not has_ended
    }
  }

  proof_only(
    not is_steady or heard_at - held_from <= 3 * longest + targets * target + 17 * line.gap
  )
}

// After a probe has ended, the next doesn't begin for 20 seconds.
pub fn rests_between_probes(edit shaper: Shaper, calls: [Call]) -> ProofOnly<Bool> {
  claim result

  spec var has_ended = false, ended_at = 0, has_rested = true
  for call in calls {
    invariant has_rested
    invariant not has_ended
      or shaper.probe.is_holding()
      or (shaper.probe.phase is :resting(since) and since == ended_at)

    spec was_holding = shaper.probe.is_holding()
    _ = make(edit shaper, call)
    spec begins = shaper.probe.is_holding() and not was_holding
    spec ends = was_holding and not shaper.probe.is_holding()
    spec has_rested =
      has_rested and not (begins and has_ended and shaper.pacer.now - ended_at < 20 * second)
    spec has_ended = has_ended or ends
    spec ended_at = if ends { shaper.pacer.now } else { ended_at }
  }

  proof_only(has_rested)
}

// The delay of the round trip that was just reported.
spec fn delay_of(shaper: Shaper, server: u8, round_trip: u32) -> Int {
  round_trip - (shaper.servers.get(server)?.baseline.least else round_trip)
}

// Says that a round trip which is about to be reported left after the last cut.
spec fn is_fresh(shaper: Shaper, call: Call) -> Bool {
  :report(_, round_trip, now) = call else return true
  cut_at = shaper.speed.cut_at else return true
  max(now, shaper.pacer.now) - round_trip >= cut_at
}

// Says that a call which is about to be made will lower the rate for a silence.
spec fn will_fall(shaper: Shaper, call: Call) -> Bool {
  call is :next(now) and shaper.speed.must_fall(max(now, shaper.pacer.now))
}

// Say that there's no probe and no fall for a silence, that fresh round trips come at most `gap`
// apart with at most half of `delay_target` of delay, and that three quarters of the rate is used
// between them. In 200 ms and a gap, the rate rises by 0.5% or more, or reaches `max_rate`.
pub fn raises_the_rate(edit shaper: Shaper, calls: [Call], gap: Micros) -> ProofOnly<Bool> {
  claim result

  spec start = shaper.pacer.now
  spec first_rate = shaper.rate()
  spec goal = min(first_rate + first_rate.ceil_div(200), shaper.settings.max_rate)
  spec var heard_at = start, bytes_since = 0, is_clear = not shaper.probe.is_holding()
  for call in calls {
    invariant start <= heard_at <= shaper.pacer.now and goal <= shaper.settings.max_rate
    invariant not is_clear or not shaper.probe.is_holding()
    invariant not is_clear
      or shaper.rate() >= goal
      or (shaper.rate() == first_rate
        and shaper.speed.period_start <= min(heard_at, start + 100_000 + gap)
        and (heard_at == start or heard_at - shaper.speed.period_start < 100_000)
        and (shaper.speed.period_start <= start
          or is_in_use(
            shaper.speed.bytes_in_period - bytes_since,
            first_rate,
            heard_at - shaper.speed.period_start,
          )))

    spec is_clear = is_clear and is_fresh(shaper, call) and not will_fall(shaper, call)
    sent = make(edit shaper, call)
    spec bytes_since += sent?.size else 0
    if call is :report(server, round_trip, _) {
      spec is_clear = is_clear
        and not shaper.probe.is_holding()
        and delay_of(shaper, server, round_trip) <= shaper.settings.delay_target / 2
        and shaper.pacer.now - heard_at <= gap
        and is_in_use(bytes_since, first_rate, shaper.pacer.now - heard_at)
      spec heard_at = shaper.pacer.now
      spec bytes_since = 0
    }
  }

  proof_only(not is_clear or heard_at < start + 200_000 + gap or shaper.rate() >= goal)
}

spec fn is_in_use(bytes: Int, rate: Int, time: Int) -> Bool {
  4 * bytes * 8_000_000 >= 3 * rate * time
}

// Says that the rate will be cut by the sixth late round trip, when there have been `count`. Three
// may go to end a run that began earlier, or whose delay is less than it once was.
spec fn is_cutting(shaper: Shaper, count: Int, heard_at: Int, last_delay: Int) -> Bool {
  earlier_delay = shaper.speed.earlier_delay
  run = shaper.speed.late_run else return count == 0 or (count <= 3 and earlier_delay <= last_delay)
  is_in_first_run =
    count <= min(run.count, 2) and run.since + 25_000 * max(count - 1, 0) <= heard_at
  is_in_second_run = 1 <= run.count <= 2
    and count <= run.count + 3
    and run.since + 25_000 * (run.count - 1) <= heard_at
    and earlier_delay <= run.least_delay <= last_delay
  count == 0 or is_in_first_run or is_in_second_run
}

// Says that some server's latest round trip wasn't late, and was reported under 250 ms ago.
spec fn has_prompt_server(shaper: Shaper) -> Bool {
  any server: u8 {
    shaper.prompt_at(server) is some(time) and shaper.pacer.now - time < 250_000
  }
}

// Six fresh round trips in a row that are late, 25 ms or more apart, and whose delay doesn't fall,
// cut the rate by a tenth or more, or to `min_rate`. In a probe, that's the rate that it goes back
// to. The exception is if another server is still prompt when one of them is reported.
pub fn cuts_the_rate(edit shaper: Shaper, calls: [Call]) -> ProofOnly<Bool> {
  claim result

  spec goal = max(shaper.speed.rate * 9 / 10, shaper.settings.min_rate)
  spec var heard_at = shaper.pacer.now, count = 0, last_delay = 0, is_building = true
  for call in calls {
    invariant count >= 0 and heard_at <= shaper.pacer.now and goal >= shaper.settings.min_rate
    invariant not is_building or shaper.speed.rate * 9 / 10 <= goal
    invariant not is_building
      or shaper.speed.rate <= goal
      or is_cutting(shaper, count, heard_at, last_delay)

    spec is_building = is_building and (shaper.speed.rate <= goal or is_fresh(shaper, call))
    _ = make(edit shaper, call)
    if call is :report(server, round_trip, _) {
      spec delay = delay_of(shaper, server, round_trip)
      spec is_building = is_building
        and delay > shaper.settings.delay_target
        and not has_prompt_server(shaper)
        and delay >= last_delay
        and (count == 0 or shaper.pacer.now - heard_at >= 25_000)
      spec heard_at = shaper.pacer.now
      spec last_delay = delay
      spec count += 1
    }
  }

  proof_only(not is_building or count < 6 or shaper.rate() <= shaper.speed.rate <= goal)
}

// Once any round trip has been reported, three seconds with none is a silence. From the first
// `next` in one until the next report, the rate is `min_rate`, and so is the one that a probe would
// go back to. At any other time, only a report changes the rate.
pub fn falls_in_a_silence(settings: Settings, calls: [Call]) -> ProofOnly<Bool> {
  claim result

  var shaper = Shaper.new(settings) catch _ { return proof_only(true) }
  spec var latest = 0, was_heard = false, heard_at = 0, has_fallen = false, is_right = true
  for call in calls {
    invariant is_right and latest == shaper.pacer.now and shaper.settings == settings
    invariant if shaper.speed.heard_at is some(time) {
      was_heard and time == heard_at
    } else {
      not was_heard
    }

    invariant not has_fallen or shaper.speed.rate == settings.min_rate

    spec rate_before = shaper.rate()
    _ = make(edit shaper, call)
    spec latest = max(call.time() else latest, latest)
    spec is_report = call is :report(_, _, _)
    spec was_heard = was_heard or is_report
    spec heard_at = if is_report { latest } else { heard_at }
    spec is_silent = was_heard and latest - heard_at >= 3 * second
    spec has_fallen = is_silent and (has_fallen or call is :next(_))
    spec is_right = is_right
      and if has_fallen {
        shaper.rate() == settings.min_rate and shaper.speed.rate == settings.min_rate
      } else {
        is_report or shaper.rate() == rate_before
      }
  }

  proof_only(is_right)
}

// While a server's latest round trip wasn't late and was reported under 250 ms ago, no report
// lowers the rate that a probe would go back to, unless one is under way.
pub fn trusts_a_prompt_server(edit shaper: Shaper, calls: [Call], trusted: u8) -> ProofOnly<Bool> {
  claim result

  spec var is_prompt = false, heard_at = 0, was_cut = false
  for call in calls {
    invariant not was_cut
    invariant not is_prompt or shaper.prompt_at(trusted) == heard_at

    spec before = shaper
    _ = make(edit shaper, call)
    if call is :report(server, round_trip, _) {
      spec is_late = delay_of(shaper, server, round_trip) > shaper.settings.delay_target
      spec is_prompt = if server == trusted { not is_late } else { is_prompt }
      spec heard_at = if server == trusted { shaper.pacer.now } else { heard_at }
      spec was_cut = was_cut
        or (is_prompt
          and shaper.pacer.now - heard_at < 250_000
          and not before.probe.is_holding()
          and shaper.speed.rate < before.speed.rate)
    }
  }

  proof_only(not was_cut)
}
