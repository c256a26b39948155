// The terms in which the shaper's claims are stated. None of this runs.

part of shaper

// The packet that this step sends, if any.
pub spec fn Step.sent(self) -> Packet? {
  if self is :send(packet) { packet } else { none }
}

// The packet that this step hands back, to be sent or dropped.
pub spec fn Step.handed_back(self) -> Packet? {
  if self is :send(packet) | :drop(packet) { packet } else { none }
}

// **Queues.** Says that a call queued `added`, handed back `removed`, which it may have `sent`, and
// changed nothing inside any station but what follows from those.
pub spec fn changed_queues(
  before: Shaper,
  after: Shaper,
  added: Packet?,
  removed: Packet?,
  sent: Packet?,
) -> Bool {
  moved(before, after, added, removed)
    and kept_kinds(before, after, added)
    and stayed_unmarked(before, after, added)
    and charged_flows(before, after, sent)
    and counted_allowances(before, after, sent)
}

// **Shares.** Says that a call counted what it `sent` toward that station's share of the line, and
// counted nothing else.
pub spec fn counted_shares(before: Shaper, after: Shaper, sent: Packet?) -> Bool {
  charged_stations(before, after, sent) and counted_floors(before, after, sent)
}

// A flow's waiting packets, oldest first.
pub spec fn Shaper.waiting(self, station: u16, flow: u64) -> [Packet] {
  if station < @stations.size { @stations[station].packets(flow) } else { [] }
}

// The packet whose turn it is.
pub spec fn Shaper.first(self) -> Packet? {
  number = try @rota.first()
  @stations[number].first()
}

pub spec fn Shaper.is_empty(self) -> Bool {
  every station: u16 {
    every flow: u64 { @waiting(station, flow).size == 0 }
  }
}

// The kind of a flow that has packets.
pub spec fn Shaper.kind(self, station: u16, flow: u64) -> Kind {
  if station < @stations.size { @stations[station].kind(flow) } else { :ordinary }
}

// The kind that a packet would have if it were queued now.
pub spec fn Shaper.kind_for(self, packet: Packet) -> Kind {
  if @waiting(packet.station, packet.flow).size > 0 { return @kind(packet.station, packet.flow) }
  if packet.is_marked { :game } else { :ordinary }
}

// **Kinds.** Says that each flow which has packets after a call is of the kind that it was, or else
// of the kind that `added` gave it on finding it empty.
pub spec fn kept_kinds(before: Shaper, after: Shaper, added: Packet?) -> Bool {
  every station: u16 {
    every flow: u64 {
      after.waiting(station, flow).size == 0
        or if before.waiting(station, flow).size > 0 {
          after.kind(station, flow) == before.kind(station, flow)
        } else {
          added is some(packet) and (after.kind(station, flow) is :game) == packet.is_marked
        }
    }
  }
}

// Says that none of a station's flows of this kind has more than `length` packets waiting.
pub spec fn Shaper.flows_are_within(self, station: u16, kind: Kind, length: Int) -> Bool {
  every flow: u64 {
    @kind(station, flow) != kind or @waiting(station, flow).size <= length
  }
}

// **Order, and exactly once.** Says that a call put `added` at the back of its flow, took `removed`
// from the front of its flow, and did nothing else to any flow.
pub spec fn moved(before: Shaper, after: Shaper, added: Packet?, removed: Packet?) -> Bool {
  every station: u16 {
    every flow: u64 {
      before.waiting(station, flow) + part_in(added, station, flow)
        == part_in(removed, station, flow) + after.waiting(station, flow)
    }
  }
}

// A packet that wasn't waiting and wasn't added is neither handed back nor waiting afterward.
pub proof fn gains_only_what_was_added(before: Shaper, after: Shaper, packet: Packet) {
  claim every added: Packet? {
    every removed: Packet? {
      not moved(before, after, added, removed)
        or added == packet
        or before.waiting(packet.station, packet.flow).has(packet)
        or (removed != packet and not after.waiting(packet.station, packet.flow).has(packet))
    }
  }
}

// **Rate.** Says that a call at `now` earned what the rate allowed since the last, up to the burst,
// and paid for `bytes`.
pub spec fn paced(before: Shaper, after: Shaper, now: Int, bytes: Int) -> Bool {
  earned = max(now - before.pacer.now, 0) * before.pacer.rate
  after.pacer.now == max(now, before.pacer.now)
    and after.pacer.credit + bytes * 8_000_000
      == min(before.pacer.credit + earned, before.settings.burst * 8_000_000)
}

pub spec fn Shaper.has_packets(self, station: u16) -> Bool {
  any flow: u64 { @waiting(station, flow).size > 0 }
}

pub spec fn Shaper.has_kind(self, station: u16, kind: Kind) -> Bool {
  station < @stations.size and @stations[station].has_packets(kind)
}

pub proof fn has_either_kind(shaper: Shaper, station: u16) {
  claim shaper.has_packets(station)
    == (shaper.has_kind(station, :game) or shaper.has_kind(station, :ordinary))

  if station < shaper.stations.size and not shaper.stations[station].is_empty() {
    prove shaper.waiting(station, shaper.stations[station].first().flow).size > 0
  }
}

pub spec fn Shaper.allowance(self, station: u16) -> Int {
  if station < @stations.size {
    @stations[station].allowance
  } else {
    4 * @settings.max_packet_size
  }
}

pub spec fn Shaper.is_game_next(self, station: u16) -> Bool {
  @has_kind(station, :game) and @allowance(station) > 0
}

// **Allowance.** Says that each station's is four full packets if no ordinary packet is waiting
// there. Otherwise a game byte that was sent used one byte, and an ordinary one gave three back.
pub spec fn counted_allowances(before: Shaper, after: Shaper, sent: Packet?) -> Bool {
  every station: u16 {
    spec most = 4 * before.settings.max_packet_size
    after.allowance(station)
      == if not after.has_kind(station, :ordinary) {
        most
      } else if before.is_game_next(station) {
        before.allowance(station) - bytes_for(sent, station)
      } else {
        min(before.allowance(station) + 3 * bytes_for(sent, station), most)
      }
  }
}

// Says that a station is further on than it could be without its lead.
pub spec fn Shaper.has_used_lead(self, station: u16) -> Bool { @rota.is_ahead(station) }

// **Quiet line.** Says that a call used none of a station's lead, unless another had packets
// waiting.
pub spec fn spared_leads(before: Shaper, after: Shaper) -> Bool {
  every station: u16 {
    not after.has_used_lead(station)
      or before.has_used_lead(station)
      or any other: u16 { other != station and before.has_packets(other) }
  }
}

// Says that a station is as it would be if it had never marked a packet. It has no game flows, and
// has used none of its lead.
pub spec fn Shaper.is_unmarked(self, station: u16) -> Bool {
  not @has_kind(station, :game) and not @has_used_lead(station)
}

// Says that each unmarked station stayed so, unless `added` was a marked packet of its own.
pub spec fn stayed_unmarked(before: Shaper, after: Shaper, added: Packet?) -> Bool {
  every station: u16 {
    after.is_unmarked(station)
      or not before.is_unmarked(station)
      or (added is some(packet) and packet.station == station and packet.is_marked)
  }
}

// How far a station has got in the rota, in bytes.
pub spec fn Shaper.position(self, station: u16) -> Int { @rota.position(station) }

// How far a station counts as having got. The lowest that has packets goes next.
pub spec fn Shaper.rank(self, station: u16) -> Int {
  @position(station) - if @is_game_next(station) { 4 * @settings.max_packet_size } else { 0 }
}

pub spec fn Shaper.is_furthest_behind(self, station: u16) -> Bool {
  every other: u16 { not @has_packets(other) or @rank(station) <= @rank(other) }
}

// **Stations' shares.** Says that a call moved a busy station on by just the bytes that it was
// sent, and moved no other back.
pub spec fn charged_stations(before: Shaper, after: Shaper, sent: Packet?) -> Bool {
  every station: u16 {
    spec step = after.position(station) - before.position(station)
    if before.has_packets(station) {
      step == bytes_for(sent, station)
    } else {
      step >= 0 and bytes_for(sent, station) == 0
    }
  }
}

// How far back a station may be put when it's cleared.
pub spec fn Shaper.floor(self, station: u16) -> Floor {
  if station < @floors.size { @floors[station] } else { Floor.new() }
}

// **Floors.** Says that a call counted what it sent toward that station's floor, and left the other
// floors alone.
pub spec fn counted_floors(before: Shaper, after: Shaper, sent: Packet?) -> Bool {
  after.rota.front >= before.rota.front and every station: u16 {
    if sent is some(packet) and packet.station == station {
      after.floor(station)
        .has_counted(packet.size, before.is_game_next(station), before.rota, before.floor(station))
    } else {
      after.floor(station) == before.floor(station)
    }
  }
}

// Where a station that has never been used would start.
pub spec fn Shaper.fresh_position(self) -> Int { @rota.front - @settings.max_packet_size }

// **Fresh start.** Says that a call put an empty station back to where a new one would start, or to
// its floor if that's further on and another station is waiting, and moved no other.
pub spec fn restarted(before: Shaper, after: Shaper, cleared: u16) -> Bool {
  after.rota.front == before.rota.front
    and after.floor(cleared)
      == (if before.is_empty() { Floor.new() } else { before.floor(cleared) })
    and after.position(cleared) == max(after.fresh_position(), after.floor(cleared).position())
    and every station: u16 {
      station == cleared
        or (after.position(station) == before.position(station)
          and after.floor(station) == before.floor(station))
    }
}

// **Head starts.** Says that a call left each resting station where it was, or else a full packet
// or more behind each busy one.
pub spec fn kept_head_starts(before: Shaper, after: Shaper) -> Bool {
  every resting: u16 {
    every busy: u16 {
      before.has_packets(resting)
        or not before.has_packets(busy)
        or after.position(resting)
          <= max(before.position(resting), before.position(busy) - before.settings.max_packet_size)
    }
  }
}

// **No new leads.** Says that if two stations had a game packet next, a call left each resting one
// where it was, or else a full packet or more behind each of those, even with its lead counted.
pub spec fn renewed_no_leads(before: Shaper, after: Shaper) -> Bool {
  not before.rota.has_two_leads() or every resting: u16 {
    every leader: u16 {
      before.has_packets(resting)
        or not before.is_game_next(leader)
        or after.position(resting)
          <= max(before.position(resting), before.rank(leader) - before.settings.max_packet_size)
    }
  }
}

pub proof fn has_two_leads(shaper: Shaper, a: u16, b: u16) {
  claim if a != b and shaper.is_game_next(a) and shaper.is_game_next(b) {
    shaper.rota.has_two_leads()
  }
}

// How far a flow has got among its station's flows of its kind, in bytes.
pub spec fn Shaper.flow_position(self, station: u16, flow: u64) -> Int {
  if station < @stations.size { @stations[station].position(flow) } else { 0 }
}

// **Flows' shares.** Says that a call moved each flow that kept waiting on by just the bytes that
// it was sent.
pub spec fn charged_flows(before: Shaper, after: Shaper, sent: Packet?) -> Bool {
  every station: u16 {
    every flow: u64 {
      before.waiting(station, flow).size == 0
        or after.waiting(station, flow).size == 0
        or after.flow_position(station, flow)
          == before.flow_position(station, flow) + bytes_in(sent, station, flow)
    }
  }
}

// Says that no flow of its kind which is waiting at the packet's station is behind the packet's
// own.
pub spec fn Shaper.is_turn_of_flow(self, packet: Packet) -> Bool {
  every flow: u64 {
    @waiting(packet.station, flow).size == 0
      or @kind(packet.station, flow) != @kind(packet.station, packet.flow)
      or @flow_position(packet.station, packet.flow) <= @flow_position(packet.station, flow)
  }
}

// When a server's latest round trip was reported, unless it was late or there's been none.
pub spec fn Shaper.prompt_at(self, server: u8) -> Int? {
  known = try @servers.get(server)
  try known.prompt_at
}

// **Steering.** Says that a call counted `bytes` as sent, and left alone all else that steers the
// rate.
pub spec fn only_counted(before: Shaper, after: Shaper, bytes: Int) -> Bool {
  after.speed.has_counted(bytes, before.speed)
    and identical(after.servers, before.servers)
    and identical(after.probe, before.probe)
}

// Says that a call lowered the rate to `min_rate` and counted `bytes` as sent since, and left the
// silence, the servers and the probe as they were.
pub spec fn only_fell(before: Shaper, after: Shaper, bytes: Int) -> Bool {
  after.speed.rate == before.settings.min_rate
    and after.speed.bytes_in_period == bytes
    and after.speed.heard_at == before.speed.heard_at
    and identical(after.servers, before.servers)
    and identical(after.probe, before.probe)
}
