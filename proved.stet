// The rules that span many calls. Each function makes real calls on a shaper that may be in any
// state, and claims what comes of them. None of this is built into the library.

import ./packet { Kind, Packet, bytes_for, bytes_in }
import ./settings { Settings }
import ./shaper { Shaper, gains_only_what_was_added, has_either_kind, has_two_leads }
import ./units { Micros }

part marking, steering

// Each way in which a caller can change a shaper.
pub type Call =
  | enqueue(Packet, Micros)
  | next(Micros)
  | report(u8, u32, Micros)
  | discard
  | clear(u16)

spec fn Call.time(self) -> Micros? {
  match self {
    :enqueue(_, now) | :next(now) | :report(_, _, now) => now
    :discard | :clear(_) => none
  }
}

spec fn Call.marks(self, station: u16) -> Bool {
  self is :enqueue(packet, _) and packet.station == station and packet.is_marked
}

// Returns the packet that the call released to be sent, if any.
fn make(edit shaper: Shaper, call: Call) -> Packet? {
  match call {
    :enqueue(packet, now) => _ = shaper.enqueue(packet, now)
    :next(now) => if shaper.next(now) is :send(packet) { return packet }
    :report(server, round_trip, now) => shaper.report_round_trip(server, round_trip, now)
    :discard => _ = shaper.discard()
    :clear(station) => _ = shaper.clear(station)
  }

  none
}

// From the first call of any run to its last, the bytes that are sent never exceed the burst plus
// what `rate` allowed from moment to moment.
pub fn keeps_to_the_rate(edit shaper: Shaper, calls: [Call]) -> ProofOnly<Bool> {
  claim result

  spec burst = shaper.settings.burst
  spec var bytes_sent = 0, microbits_allowed = 0, has_begun = false, latest = shaper.pacer.now
  for call in calls {
    invariant latest == shaper.pacer.now and burst == shaper.settings.burst
    invariant bytes_sent * 8_000_000 + shaper.pacer.credit <= burst * 8_000_000 + microbits_allowed
    invariant has_begun or (bytes_sent == 0 and microbits_allowed == 0)

    spec now = max(call.time() else latest, latest)
    spec microbits_allowed += if has_begun { (now - latest) * shaper.rate() } else { 0 }
    spec has_begun = has_begun or call.time() is not none
    spec latest = now

    sent = make(edit shaper, call)
    spec bytes_sent += sent?.size else 0
  }

  proof_only(bytes_sent * 8_000_000 <= burst * 8_000_000 + microbits_allowed)
}

// A station that has never been offered a marked packet `is_unmarked`, whatever the others mark.
pub fn stays_unmarked(settings: Settings, calls: [Call], station: u16) -> ProofOnly<Bool> {
  claim result

  var shaper = Shaper.new(settings) catch _ { return proof_only(true) }
  spec var has_marked = false
  for call in calls {
    _ = make(edit shaper, call)
    spec has_marked = has_marked or call.marks(station)
  }

  proof_only(has_marked or shaper.is_unmarked(station))
}

// In any run throughout which one station has packets waiting, no rival is sent more than twelve
// full packets beyond it, whatever flows either of them opens and however often the rival is
// cleared. It's four if neither marks any.
pub fn shares_evenly(edit shaper: Shaper, calls: [Call], busy: u16, rival: u16) -> ProofOnly<Bool> {
  claim result

  spec full = shaper.settings.max_packet_size
  spec start = shaper.position(busy)
  spec var beyond = 0, rivals_bytes = 0, was_always_busy = true
  spec var are_unmarked = shaper.is_unmarked(busy) and shaper.is_unmarked(rival)
  for call in calls {
    invariant full == shaper.settings.max_packet_size
      and 0 <= rivals_bytes
      and beyond <= rivals_bytes
    invariant not are_unmarked
      or (shaper.is_unmarked(rival) and start <= shaper.fresh_position() + 2 * full)
    invariant not was_always_busy or shaper.position(busy) == start + rivals_bytes - beyond
    invariant not was_always_busy or beyond <= (if are_unmarked { 4 } else { 12 }) * full

    // Clearing leaves the rival's floor, which remembers what it has been sent.
    invariant not was_always_busy
      or rivals_bytes == 0
      or (start + rivals_bytes <= shaper.floor(rival).all + 7 * full
        and (not are_unmarked or start + rivals_bytes <= shaper.floor(rival).ordinary + 3 * full))

    spec was_always_busy = was_always_busy and shaper.has_packets(busy)
    sent = make(edit shaper, call)
    spec beyond += bytes_for(sent, rival) - bytes_for(sent, busy)
    spec rivals_bytes += bytes_for(sent, rival)
    spec are_unmarked = are_unmarked and not call.marks(rival)
  }

  proof_only(not was_always_busy or beyond <= (if are_unmarked { 4 } else { 12 }) * full)
}

// In any run throughout which two flows of one kind at a station have packets waiting, once one has
// had a turn, its rival is sent no more than two full packets beyond it.
pub fn flows_share_evenly(
  edit shaper: Shaper,
  calls: [Call],
  station: u16,
  flow: u64,
  rival: u64,
) -> ProofOnly<Bool> {
  claim result

  spec full = shaper.settings.max_packet_size
  spec var beyond = 0, has_had_a_turn = false, were_always_busy = true
  for call in calls {
    invariant has_had_a_turn or beyond == 0
    invariant not were_always_busy or beyond <= 2 * full
    invariant not (were_always_busy and has_had_a_turn and has_both(shaper, station, flow, rival))
      or beyond <= shaper.flow_position(station, rival) - shaper.flow_position(station, flow) + full

    spec were_always_busy = were_always_busy and has_both(shaper, station, flow, rival)
    sent = make(edit shaper, call)
    spec beyond += if has_had_a_turn {
      bytes_in(sent, station, rival) - bytes_in(sent, station, flow)
    } else {
      0
    }

    spec has_had_a_turn = has_had_a_turn or bytes_in(sent, station, flow) > 0
  }

  proof_only(not were_always_busy or beyond <= 2 * full)
}

spec fn has_both(shaper: Shaper, station: u16, flow: u64, rival: u64) -> Bool {
  shaper.waiting(station, flow).size > 0
    and shaper.waiting(station, rival).size > 0
    and shaper.kind(station, flow) == shaper.kind(station, rival)
}

// In any run throughout which an uploader has packets waiting, a light station saves up the bytes
// that the uploader is sent beyond it. It starts two full packets short, or six if it has marked
// any, and can save one at most. While it has any saved, the uploader is sent no ordinary packet
// until the light one's packets have gone.
pub fn light_stations_go_first(
  edit shaper: Shaper,
  calls: [Call],
  light: u16,
  uploader: u16,
) -> ProofOnly<Bool> {
  claim result

  spec full = Int(shaper.settings.max_packet_size)
  spec var saved = (if shaper.is_unmarked(light) { -2 } else { -6 }) * full
  spec var was_always_busy = true, was_overtaken = false
  for call in calls {
    invariant not was_always_busy
      or not shaper.has_packets(uploader)
      or saved <= shaper.position(uploader) - shaper.position(light)
    invariant not was_always_busy or not was_overtaken

    spec was_always_busy = was_always_busy and shaper.has_packets(uploader)
    spec is_owed_a_turn =
      saved > 0 and shaper.has_packets(light) and not shaper.is_game_next(uploader)
    spec before = shaper
    sent = make(edit shaper, call)
    prove not was_always_busy
      or not shaper.has_packets(uploader)
      or shaper.position(uploader) == before.position(uploader) + bytes_for(sent, uploader)
    prove not was_always_busy
      or shaper.position(light)
        <= max(before.position(light) + bytes_for(sent, light), before.position(uploader) - full)
    spec was_overtaken = was_overtaken or (is_owed_a_turn and sent?.station == uploader)
    spec saved = min(saved + bytes_for(sent, uploader) - bytes_for(sent, light), full)
  }

  proof_only(not was_always_busy or not was_overtaken)
}

// Once a station has none left to clear, no packet of its is sent unless it's offered afterward.
pub fn sends_nothing_cleared(
  edit shaper: Shaper,
  calls: [Call],
  packet: Packet,
) -> ProofOnly<Bool> {
  claim result

  if shaper.clear(packet.station) is not none { return proof_only(true) }

  spec var was_offered = false, was_sent = false
  for call in calls {
    invariant was_offered or not shaper.waiting(packet.station, packet.flow).has(packet)

    spec before = shaper
    sent = make(edit shaper, call)
    proof gains_only_what_was_added(before, shaper, packet)
    spec was_offered = was_offered or (call is :enqueue(offered, _) and offered == packet)
    spec was_sent = was_sent or sent == packet
  }

  proof_only(was_offered or not was_sent)
}

// After `wait_until`, the packet whose turn it is leaves at exactly that time, and no sooner.
// Asking early only puts it off if that lowers the rate, as it may in a silence.
pub fn is_punctual(edit shaper: Shaper, now: Micros, later: Micros) -> Bool {
  claim result

  :wait_until(time) = shaper.next(now) else return true
  rate = shaper.rate()
  step = shaper.next(later)
  time > now
    and if later < time {
      step is :wait_until(new_time)
        and (new_time == time or (shaper.rate() < rate and new_time > time))
    } else {
      step is :send(_) | :drop(_)
    }
}

// A call whose clock has stepped back does just what it would have at the latest time so far.
pub fn ignores_a_step_back(shaper: Shaper, call: Call) -> ProofOnly<Bool> {
  claim result

  var behind = copy shaper, latest = copy shaper
  time = shaper.pacer.now

  // Each kind of call is proved on its own, since all of them together take a long search.
  same_answer = match call {
    :enqueue(packet, now) => {
      is_same = behind.enqueue(packet, min(now, time)) == latest.enqueue(packet, time)
      prove is_same and identical(behind, latest)
      is_same
    }
    :next(now) => {
      is_same = behind.next(min(now, time)) == latest.next(time)
      prove is_same and identical(behind, latest)
      is_same
    }
    :report(server, round_trip, now) => {
      behind.report_round_trip(server, round_trip, min(now, time))
      latest.report_round_trip(server, round_trip, time)
      prove identical(behind, latest)
      true
    }
    :discard | :clear(_) => true
  }

  proof_only(same_answer and identical(behind, latest))
}
