// The waiting packets of one station. Its game flows and its ordinary flows each have a room of
// their own, and games go first for up to three quarters of whatever the station is sent.

import ./packet { Kind, Packet }
import ./room { Room }
import ./units { Micros }

// The most allowance that a station can have, in full packets.
const allowance_packets = 4

// The allowance that each ordinary byte gives back.
const refund = 3

pub type Station {
  games: Room,
  ordinary: Room,
  // The game bytes that may still go before an ordinary packet. The last packet may overdraw it.
  pub readonly allowance: Int,
}
  claim @games.max_packet_size() == @ordinary.max_packet_size() > 0
  claim every id: u64 {
    @games.packets(id).size == 0 or @ordinary.packets(id).size == 0
  }
  claim -Int(@games.max_packet_size()) < @allowance <= 4 * @games.max_packet_size()
  claim if @ordinary.is_empty() { @allowance == 4 * @games.max_packet_size() }

// The kind of a flow that has packets.
pub spec fn Station.kind(self, id: u64) -> Kind {
  if @games.packets(id).size > 0 { :game } else { :ordinary }
}

// A flow's waiting packets, oldest first.
pub spec fn Station.packets(self, id: u64) -> [Packet] {
  if @kind(id) is :game { @games.packets(id) } else { @ordinary.packets(id) }
}

pub spec fn Station.has_packets(self, kind: Kind) -> Bool {
  not if kind is :game { @games.is_empty() } else { @ordinary.is_empty() }
}

// How far a flow has got among those of its kind, in bytes. The lowest that has packets goes next.
pub spec fn Station.position(self, id: u64) -> Int {
  if @kind(id) is :game { @games.position(id) } else { @ordinary.position(id) }
}

// Says that this is `before` with the oldest packet of one flow taken out.
pub spec fn Station.is_without(self, packet: Packet, before: Station) -> Bool {
  kind = before.kind(packet.flow)
  @max_packet_size() == before.max_packet_size()
    and @packet_count(:game) == before.packet_count(:game) - (if kind is :game { 1 } else { 0 })
    and @packet_count(:ordinary)
      == before.packet_count(:ordinary) - (if kind is :ordinary { 1 } else { 0 })
    and every id: u64 {
      before.packets(id) == (if id == packet.flow { [packet] } else { [] }) + @packets(id)
    }
}

// Says that each flow which has kept waiting since `before` has kept its kind, and has moved on by
// just what it was sent.
pub spec fn Station.has_charged(self, sent: Packet?, before: Station) -> Bool {
  every id: u64 {
    before.packets(id).size == 0
      or @packets(id).size == 0
      or (@kind(id) == before.kind(id)
        and @position(id)
          == before.position(id)
            + if sent is some(packet) and packet.flow == id { packet.size } else { 0 })
  }
}

// Says that the same kinds are waiting as were `before`, with the same allowance.
pub spec fn Station.has_same_rooms(self, before: Station) -> Bool {
  @has_packets(:game) == before.has_packets(:game)
    and @has_packets(:ordinary) == before.has_packets(:ordinary)
    and @allowance == before.allowance
}

pub fn Station.new(max_packet_size: u32) -> Station {
  require max_packet_size > 0

  claim result.is_empty() and result.max_packet_size() == max_packet_size
  claim result.packet_count(:game) == 0 and result.packet_count(:ordinary) == 0

  Station {
    games: Room.new(max_packet_size),
    ordinary: Room.new(max_packet_size),
    allowance: allowance_packets * Int(max_packet_size),
  }
}

pub fn Station.max_packet_size(self) -> u32 { @games.max_packet_size() }

pub fn Station.is_empty(self) -> Bool { @games.is_empty() and @ordinary.is_empty() }

pub fn Station.packet_count(self, kind: Kind) -> Int {
  if kind is :game { @games.packet_count } else { @ordinary.packet_count }
}

// Returns the kind that a packet would have if it were added. Its mark only counts if its flow is
// empty, or it could overtake that flow's earlier packets.
pub fn Station.kind_of(self, packet: Packet) -> Kind {
  claim if @packets(packet.flow).size > 0 {
    result == @kind(packet.flow)
  } else {
    (result is :game) == packet.is_marked
  }

  is_game = if packet.is_marked { not @ordinary.has(packet.flow) } else { @games.has(packet.flow) }
  if is_game { :game } else { :ordinary }
}

pub fn Station.add(edit self, packet: Packet, now: Micros) {
  proved require packet.size <= @max_packet_size()

  spec kind = (old self).kind_of(packet)
  claim every id: u64 {
    @packets(id) == (old self).packets(id) + if id == packet.flow { [packet] } else { [] }
  }

  claim @kind(packet.flow) == kind and @has_charged(none, old self)
  claim every other: Kind {
    @packet_count(other) == (old self).packet_count(other) + (if other == kind { 1 } else { 0 })
      and @has_packets(other) == (other == kind or (old self).has_packets(other))
  }

  claim @max_packet_size() == (old self).max_packet_size() and @allowance == old @allowance

  if @kind_of(packet) is :game { @games.add(packet, now) } else { @ordinary.add(packet, now) }
}

// Makes room for a packet of this kind, as `Room.shed` does.
pub fn Station.shed(edit self, kind: Kind) -> Packet? {
  claim if result is some(packet) {
    @is_without(packet, old self)
      and (old self).kind(packet.flow) == kind
      and (old self).packets(packet.flow).size > 1
  } else {
    identical(self, old self)
  }

  claim every id: u64 {
    (old self).kind(id) != kind
      or (old self).packets(id).size
        <= if result is some(packet) { (old self).packets(packet.flow).size } else { 1 }
  }

  claim @has_charged(none, old self) and @has_same_rooms(old self)

  if kind is :game { @games.shed() } else { @ordinary.shed() }
}

pub fn Station.is_game_next(self) -> Bool { not @games.is_empty() and @allowance > 0 }

// Returns the packet whose turn it is.
pub fn Station.first(self) -> Packet {
  proved require not @is_empty()

  claim result.size <= @max_packet_size() and @packets(result.flow).size > 0
  claim (@kind(result.flow) is :game) == @is_game_next()
  claim every id: u64 {
    @packets(id).size == 0
      or @kind(id) != @kind(result.flow)
      or @position(result.flow) <= @position(id)
  }

  if @is_game_next() { @games.first() } else { @ordinary.first() }
}

// Judges the packet whose turn it is, as it's about to leave.
pub fn Station.should_drop_first(edit self, now: Micros) -> Bool {
  proved require not @is_empty()

  claim every id: u64 { @packets(id) == (old self).packets(id) }
  claim every kind: Kind { @packet_count(kind) == (old self).packet_count(kind) }
  claim @has_same_rooms(old self) and @has_charged(none, old self)
  claim @first() == (old self).first() and @max_packet_size() == (old self).max_packet_size()
  claim if result {
    @packets(@first().flow).sum(packet => packet.size) - @first().size > @max_packet_size()
  }

  if @is_game_next() { @games.should_drop_first(now) } else { @ordinary.should_drop_first(now) }
}

// Removes the packet whose turn it is. It only counts toward the allowance and its flow's share if
// it `is_sent`.
pub fn Station.remove_first(edit self, is_sent: Bool) -> Packet {
  proved require not @is_empty()

  claim result == (old self).first() and @is_without(result, old self)
  claim @has_charged(if is_sent { result } else { none }, old self)
  claim every kind: Kind {
    @has_packets(kind) == (old self).has_packets(kind)
      or (not @has_packets(kind) and kind == (old self).kind(result.flow))
  }

  claim if @has_packets(:ordinary) {
    spec bytes = if is_sent { Int(result.size) } else { 0 }
    @allowance
      == if (old self).is_game_next() {
        old @allowance - bytes
      } else {
        min(old @allowance + 3 * bytes, 4 * @max_packet_size())
      }
  }

  most = allowance_packets * Int(@max_packet_size())
  is_game = @is_game_next()
  packet = if is_game { @games.remove_first(is_sent) } else { @ordinary.remove_first(is_sent) }
  if @ordinary.is_empty() {
    @allowance = most
  } else if is_sent {
    size = Int(packet.size)
    @allowance = if is_game { @allowance - size } else { min(@allowance + refund * size, most) }
  }

  packet
}
