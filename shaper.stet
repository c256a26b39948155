// Chooses which queued packet leaves a shared internet line next. The caller holds the packets and
// the clock. Times are microseconds on a monotonic clock, and rates are bits per second.

must only panic explicitly

import ./floor { Floor }
import ./line_speed { LineSpeed }
import ./pacer { Pacer }
import ./packet { Kind, Packet, bytes_for, bytes_in, part_in }
import ./probe { Probe }
import ./round_trip { Server }
import ./station_rota { StationRota }
import ./settings { BadSettings, Settings }
import ./station { Station }
import ./units { Micros }

part terms

// What became of a packet that was offered.
pub type Arrival =
  // It's waiting, and will be handed back exactly once.
  | queued
  // It's waiting, but its station's room for its kind was full, so drop this older packet from
  // there.
  | displaced(Packet)
  // It was refused, since its station's room for its kind is full of flows with one packet each.
  | queue_full
  // It was refused, since there's no such station.
  | unknown_station
  // It was refused, since its size is 0 or is more than `max_packet_size`.
  | bad_size

// What the caller should do now.
pub type Step =
  // Send this packet, and ask again.
  | send(Packet)
  // Drop this packet, whose flow's queue has stayed long, and ask again.
  | drop(Packet)
  // Ask again at this time, or as soon as a packet arrives.
  | wait_until(Int)
  // Nothing is queued, so ask again when a packet arrives.
  | idle

pub type Shaper {
  pub readonly settings: Settings,
  stations: List<Station>,
  // The stations that have packets. It's told of bytes, and of whose next packet is a game packet,
  // but never of flows.
  rota: StationRota,
  // How far back in the rota each station may be put when it's cleared.
  floors: List<Floor>,
  pub readonly pacer: Pacer,
  // Its rate is the pacer's, except during a probe.
  pub readonly speed: LineSpeed,
  pub readonly servers: Map<u8, Server> = Map(),
  pub readonly probe: Probe,
}
  claim @settings.max_packet_size > 0
  claim @rota.max_size == @settings.max_packet_size <= @pacer.burst == @settings.burst
  claim @speed.min_rate == @settings.min_rate and @speed.max_rate == @settings.max_rate
  claim @probe.delay_target == @settings.delay_target
  claim @pacer.rate == if @probe.is_holding() { @speed.min_rate } else { @speed.rate }
  claim @speed.is_no_later_than(@pacer.now) and @probe.is_no_later_than(@pacer.now)
  claim every _, server in @servers { server.baseline.window_start <= @pacer.now }
  claim @stations.size == @settings.station_count
  claim @floors.size == @stations.size
  claim every number: u64 {
    number >= @floors.size or @floors[number].position() <= @rota.position(number)
  }
  claim every number: u64 {
    @rota.is_waiting(number) == (number < @stations.size and not @stations[number].is_empty())
  }
  claim every number: u64 {
    @rota.has_lead(number) == (number < @stations.size and @stations[number].is_game_next())
  }
  claim every station in @stations {
    station.max_packet_size() == @rota.max_size
      and station.packet_count(:ordinary) <= @settings.queue_limit
      and station.packet_count(:game) <= @settings.game_queue_limit
  }
  claim every number, station in @stations {
    every flow: u64 {
      every packet in station.packets(flow) { packet.station == number }
    }
  }

  // Every call keeps these. Each also begins with its claims on the queues, the shares, the pacer
  // and the steering of the rate, always in that order. Any claims after those four are its own.
  claim every method { @settings == old @settings }
  claim every method { kept_head_starts(old self, self) }
  claim every method { renewed_no_leads(old self, self) }
  claim every method { spared_leads(old self, self) }

export fn Shaper.new(settings: Settings) -> Shaper fails BadSettings {
  claim succeeds
    == (settings.station_count > 0
      and 1 <= settings.min_rate <= settings.start_rate <= settings.max_rate <= 1_000_000_000_000
      and 0 < settings.max_packet_size <= settings.burst
      and settings.queue_limit > 0
      and settings.game_queue_limit > 0)
  claim if succeeds {
    result.is_empty() and result.settings == settings and result.rate() == settings.start_rate
  }

  claim if succeeds {
    every station: u16 { result.is_unmarked(station) }
  }

  claim if succeeds {
    every server: u8 { result.prompt_at(server) is none }
  }

  if settings.problem() is some(problem) { fail problem }

  Shaper {
    settings,
    stations: List.filled(settings.station_count, Station.new(settings.max_packet_size)),
    rota: StationRota.new(settings.max_packet_size),
    floors: List.filled(settings.station_count, Floor.new()),
    pacer: Pacer.new(settings.start_rate, settings.burst),
    speed: LineSpeed.new(settings.start_rate, settings.min_rate, settings.max_rate),
    probe: Probe.new(settings.delay_target),
  }
}

// Queues a packet that arrived at `now`.
export fn Shaper.enqueue(edit self, packet: Packet, now: Micros) -> Arrival {
  spec added = if result is :queued | :displaced(_) { packet } else { none }
  spec removed = if result is :displaced(older) { older } else { none }
  claim changed_queues(old self, self, added, removed, sent: none)
  claim counted_shares(old self, self, sent: none)
  claim paced(old self, self, now, bytes: 0)
  claim only_counted(old self, self, bytes: 0)

  // A good packet is queued if its own station has room for its kind, and never costs another
  // station or the other kind one.
  spec kind = (old self).kind_for(packet)
  claim (result is :queued)
    == (packet.station < @settings.station_count
      and 0 < packet.size <= @settings.max_packet_size
      and (old @stations)[packet.station].packet_count(kind)
        < if kind is :game { @settings.game_queue_limit } else { @settings.queue_limit })
  claim (result is :unknown_station) == (packet.station >= @settings.station_count)
  claim (result is :bad_size)
    == (packet.station < @settings.station_count
      and not 0 < packet.size <= @settings.max_packet_size)

  // A full room's longest flow pays for the room, but never with its only packet.
  claim if result is :displaced(older) {
    spec length = (old self).waiting(older.station, older.flow).size
    older.station == packet.station
      and (old self).kind(older.station, older.flow) == kind
      and length > 1
      and (old self).flows_are_within(packet.station, kind, length)
  }

  claim if result is :queue_full { (old self).flows_are_within(packet.station, kind, 1) }

  @pacer.advance(now)
  if packet.station >= @stations.size { return :unknown_station }
  if not 0 < packet.size <= @settings.max_packet_size { return :bad_size }

  edit station = @stations[packet.station]
  var arrival = Arrival.queued
  room = station.kind_of(packet)
  if station.packet_count(room) >= @settings.limit_for(room) {
    arrival = :displaced(station.shed(room) else return :queue_full)
  }

  station.add(packet, @pacer.now)
  @rota.join(packet.station)
  if station.is_game_next() { @rota.give_lead(packet.station) }
  arrival
}

// Says what to do at `now`. Keep calling it until it says `wait_until` or `idle`. If the latest
// round trip was reported three seconds ago or more, this lowers the rate to `min_rate`.
export fn Shaper.next(edit self, now: Micros) -> Step {
  spec sent = result.sent()
  spec bytes = sent?.size else 0
  spec falls = (old @speed).must_fall(max(now, old @pacer.now))
  claim changed_queues(old self, self, added: none, removed: result.handed_back(), sent)
  claim counted_shares(old self, self, sent)
  claim paced(old self, self, now, bytes)
  claim if falls { only_fell(old self, self, bytes) } else { only_counted(old self, self, bytes) }

  claim (result is :idle) == (old self).is_empty()
  claim match result {
    :send(packet) | :drop(packet) => (old self).first() == packet
    :wait_until(time) => @first() == (old self).first()
      and @first() is some(packet)
      and time == @pacer.ready_at(packet.size)
    :idle => (old self).first() is none
  }

  // Time up to this call earns at the old rate, so a fall never puts off a packet that's due.
  claim if (old self).first() is some(packet) {
    spec ready_at = (old @pacer).ready_at(packet.size)
    if ready_at > @pacer.now {
      result is :wait_until(time) and (time == ready_at or (falls and time > ready_at))
    } else {
      result is :send(_) | :drop(_)
    }
  }

  claim @rate() == if falls { @settings.min_rate } else { (old self).rate() }

  // It sends for the station that's furthest behind, from the kind and flow whose turn it is.
  claim if sent is some(packet) {
    (old self).is_furthest_behind(packet.station)
      and (old self).is_turn_of_flow(packet)
      and ((old self).kind(packet.station, packet.flow) is :game)
        == (old self).is_game_next(packet.station)
  }

  // A flow with a short queue, as a game has, loses nothing here.
  claim if result is :drop(packet) {
    @waiting(packet.station, packet.flow).sum(behind => behind.size) > @settings.max_packet_size
  }

  @pacer.advance(now)
  if @speed.must_fall(@pacer.now) {
    @speed.fall(@pacer.now)
    @pacer.set_rate(@speed.rate)
  }

  number = @rota.first() else return :idle
  edit station = @stations[Int(number)]
  ready_at = @pacer.ready_at(station.first().size)
  if ready_at > @pacer.now { return :wait_until(ready_at) }

  is_sent = not station.should_drop_first(@pacer.now)
  spec queue = @waiting(u16(number), @stations[number].first().flow)
  packet = @remove_first(is_sent)
  prove queue == [packet] + @waiting(packet.station, packet.flow)
  if is_sent { :send(packet) } else { :drop(packet) }
}

// Takes a round trip that ended at `now`, and may change the rate, so call `next` afterward. Time
// it from when its packet left the shaper. Give each server that you measure its own number, and
// only measure servers that are beyond the line.
export fn Shaper.report_round_trip(edit self, server: u8, round_trip: u32, now: Micros) {
  claim changed_queues(old self, self, added: none, removed: none, sent: none)
  claim counted_shares(old self, self, sent: none)
  claim paced(old self, self, now, bytes: 0)

  // Each server is judged by its own latest round trip. steering.stet says how the rate answers.
  claim every other: u8 {
    @prompt_at(other)
      == if other != server {
        (old self).prompt_at(other)
      } else if round_trip - @servers[server].baseline.least > @settings.delay_target {
        none
      } else {
        @pacer.now
      }
  }

  @pacer.advance(now)
  is_at_min_rate = @speed.rate == @speed.min_rate

  // A server's first round trip may have waited in a queue, which a higher rate could keep full.
  if not @servers.has(server) and not is_at_min_rate { @probe.ask_for_one() }

  edit reporter = @servers.get_or_insert(server, Server.new(round_trip, @pacer.now))
  trip = reporter.judge(round_trip, @settings.delay_target, is_at_min_rate, @pacer.now)
  has_prompt_server = @servers.any((_, other) => other.is_prompt(@pacer.now))
  @speed.observe(trip, @held_back(), has_prompt_server)

  // If there was a queue, the rate before the probe was too high.
  if @probe.finds_queue(trip) { @speed.cut(-trip.shift, @pacer.now) }
  @probe.observe(trip, @servers.size)
  @pacer.set_rate(if @probe.is_holding() { @speed.min_rate } else { @speed.rate })
}

// Returns the current rate, in bits per second.
export fn Shaper.rate(self) -> Int {
  claim @settings.min_rate <= result <= @settings.max_rate

  @pacer.rate
}

// Hands back a waiting packet to be dropped, whatever the rate, or none if nothing is queued. To
// get all of your buffers back before you free the shaper, call this until it returns none.
export fn Shaper.discard(edit self) -> Packet? {
  claim changed_queues(old self, self, added: none, removed: result, sent: none)
  claim counted_shares(old self, self, sent: none)
  claim @pacer == old @pacer
  claim only_counted(old self, self, bytes: 0)

  claim (result is none) == (old self).is_empty()

  if @rota.first() is none { return none }
  @remove_first(is_sent: false)
}

// Hands back one of a station's waiting packets to be dropped, whatever the rate, or none if it has
// none left. When its customer leaves, call this until it returns none, and then call `next`. The
// call that returns none starts the station afresh, as far as the waiting stations' shares allow.
export fn Shaper.clear(edit self, station: u16) -> Packet? {
  spec restarts = result is none and station < (old @settings).station_count
  claim changed_queues(old self, self, added: none, removed: result, sent: none)
  claim if restarts {
    restarted(old self, self, station)
  } else {
    counted_shares(old self, self, sent: none)
  }

  claim @pacer == old @pacer
  claim only_counted(old self, self, bytes: 0)

  claim (result is none) == not (old self).has_packets(station)
  claim if result is some(packet) {
    packet.station == station
  } else if restarts {
    identical(@stations[station], Station.new(@settings.max_packet_size))
  } else {
    identical(self, old self)
  }

  proof has_either_kind(self, station)
  if station >= @stations.size { return none }
  if not @stations[station].is_empty() { return @remove_from(station) }

  prove if @first() is some(packet) { @waiting(packet.station, packet.flow).size > 0 }
  prove (@rota.first() is none) == @is_empty()
  @stations[station] = Station.new(@settings.max_packet_size)

  // With nobody waiting, nobody's share is at stake.
  if @rota.first() is none { @floors[station] = Floor.new() }
  @rota.restart(station, @floors[station].position())
  none
}

// Returns the size of the packet whose turn it is if it has to wait for the rate, and otherwise 0.
fn Shaper.held_back(self) -> u32 {
  number = @rota.first() else return 0
  size = @stations[Int(number)].first().size
  if @pacer.ready_at(size) > @pacer.now { size } else { 0 }
}

// Removes the packet whose turn it is. One that's dropped uses no rate, share, lead or allowance.
fn Shaper.remove_first(edit self, is_sent: Bool) -> Packet {
  proved require @first() is some(packet) and (not is_sent or @pacer.can_afford(packet.size))

  spec sent = if is_sent { result } else { none }
  claim changed_queues(old self, self, added: none, removed: result, sent)
  claim counted_shares(old self, self, sent)
  claim @pacer.now == old @pacer.now
    and @pacer.rate == old @pacer.rate
    and @pacer.credit == old @pacer.credit - if is_sent { result.size * 8_000_000 } else { 0 }
  claim only_counted(old self, self, bytes: sent?.size else 0)

  claim result == (old self).first()

  prove every other: u64 { not @rota.is_waiting(other) or @has_packets(u16(other)) } by {
    if other < @stations.size { has_either_kind(self, u16(other)) }
  }

  number = @rota.first() else never
  edit station = @stations[Int(number)]
  is_game = station.is_game_next()
  packet = station.remove_first(is_sent)
  if is_sent { @floors[Int(number)].count_sent(packet.size, is_game, @rota) }
  bytes = if is_sent { packet.size } else { 0 }
  @rota.end_turn(bytes, has_more: not station.is_empty())
  if station.is_game_next() { @rota.give_lead(number) }
  @pacer.spend(bytes)

  // Without this step, the claim on the credit takes a long search.
  prove @pacer.credit == old @pacer.credit - bytes * 8_000_000
  @speed.count_sent(bytes)
  packet
}

// Removes a station's next packet to be dropped, whether or not it's that station's turn.
fn Shaper.remove_from(edit self, number: u16) -> Packet {
  proved require number < @stations.size and not @stations[number].is_empty()

  claim changed_queues(old self, self, added: none, removed: result, sent: none)
  claim counted_shares(old self, self, sent: none)
  claim @pacer == old @pacer
  claim only_counted(old self, self, bytes: 0)

  claim result.station == number

  edit station = @stations[number]
  had_lead = station.is_game_next()
  packet = station.remove_first(is_sent: false)

  // Leaving takes time in proportion to the line, so it isn't done for every packet.
  if station.is_empty() or (had_lead and not station.is_game_next()) { @rota.leave(number) }
  if not station.is_empty() { @rota.join(number) }
  if station.is_game_next() { @rota.give_lead(number) }
  packet
}
