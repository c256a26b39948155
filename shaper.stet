// Chooses which queued packet leaves a shared internet line next. The caller holds the packets and
// the clock. Times are microseconds on a monotonic clock, and rates are bits per second.

import ./baseline { Baseline }
import ./line_speed { LineSpeed }
import ./pacer { Pacer }
import ./packet { Packet }
import ./rota { Rota }
import ./settings { BadSettings, Settings }
import ./station { Station }
import ./units { Micros }

// What became of a packet that was offered.
pub type Arrival =
  // It's waiting, and will be handed back exactly once.
  | queued
  // It's waiting, but its station's queue was full, so drop this older packet of that station's.
  | displaced(Packet)
  // It was refused, since its station's queue is full of flows with one packet each.
  | queue_full
  // It was refused, since there's no such station.
  | unknown_station
  // It was refused, since its size is 0 or is more than `max_packet_size`.
  | bad_size

// What the caller should do now.
pub type Step =
  // Send this packet, and ask again.
  | send(Packet)
  // Drop this packet, whose flow's queue has stayed long, and ask again.
  | drop(Packet)
  // Ask again at this time, or as soon as a packet arrives.
  | wait_until(Int)
  // Nothing is queued, so ask again when a packet arrives.
  | idle

pub type Shaper {
  settings: Settings,
  stations: List<Station>,
  // The stations that have packets. It's told of bytes and never of flows.
  rota: Rota,
  pacer: Pacer,
  speed: LineSpeed,
  baselines: Map<u8, Baseline> = Map(),
}

export fn Shaper.new(settings: Settings) -> Shaper fails BadSettings {
  if settings.problem() is some(problem) { fail problem }

  Shaper {
    settings,
    stations: List.filled(settings.station_count, Station.new(settings.max_packet_size)),
    rota: Rota.new(settings.max_packet_size),
    pacer: Pacer.new(settings.start_rate, settings.burst),
    speed: LineSpeed.new(
      settings.start_rate, settings.min_rate, settings.max_rate, settings.delay_target,
    ),
  }
}

// Queues a packet that arrived at `now`.
export fn Shaper.enqueue(edit self, packet: Packet, now: Micros) -> Arrival {
  if packet.station >= @stations.size { return :unknown_station }
  if not 0 < packet.size <= @settings.max_packet_size { return :bad_size }

  @pacer.advance(now)
  edit station = @stations[packet.station]
  var arrival = Arrival.queued
  if station.packet_count >= @settings.queue_limit {
    arrival = :displaced(station.shed() else return :queue_full)
  }

  station.add(packet, @pacer.now)
  @rota.join(packet.station)
  arrival
}

// Says what to do at `now`. Keep calling it until it says `wait_until` or `idle`.
export fn Shaper.next(edit self, now: Micros) -> Step {
  @pacer.advance(now)
  number = @rota.first() else return :idle
  edit station = @stations[Int(number)]
  ready_at = @pacer.ready_at(station.first().size)
  if ready_at > @pacer.now { return :wait_until(ready_at) }

  is_sent = not station.should_drop_first(@pacer.now)
  packet = @remove_first(is_sent)
  if is_sent { :send(packet) } else { :drop(packet) }
}

// Takes a round trip that ended at `now`, and may change the rate, so call `next` afterward. Time
// it from when its packet left the shaper. Give each server that you measure its own number.
export fn Shaper.report_round_trip(edit self, server: u8, round_trip: u32, now: Micros) {
  @pacer.advance(now)
  edit baseline = @baselines.get_or_insert(server, Baseline.new(round_trip, @pacer.now))
  delay = baseline.observe(round_trip, @speed.rate == @speed.min_rate, @pacer.now)
  @speed.observe(round_trip, delay, @pacer.now)
  @pacer.set_rate(@speed.rate)
}

// Returns the current rate, in bits per second.
export fn Shaper.rate(self) -> Int { @pacer.rate }

// Hands back a waiting packet to be dropped, whatever the rate, or none if nothing is queued. To
// get all of your buffers back before you free the shaper, call this until it returns none.
export fn Shaper.discard(edit self) -> Packet? {
  if @rota.first() is none { return none }
  @remove_first(is_sent: false)
}

// Removes the packet whose turn it is. One that's dropped uses none of the rate or of a share.
fn Shaper.remove_first(edit self, is_sent: Bool) -> Packet {
  number = @rota.first() else panic("a station is waiting")
  edit station = @stations[Int(number)]
  packet = station.remove_first(is_sent)
  bytes = if is_sent { packet.size } else { 0 }
  @rota.end_turn(bytes, has_more: station.packet_count > 0)
  @pacer.spend(bytes)
  @speed.count_sent(bytes)
  packet
}
