// The waiting packets of one kind at one station, whose flows share whatever turns that kind gets.

import ./debt { Debt }
import ./excuses { Excuses, Visit }
import ./flow { Flow }
import ./flow_rota { FlowRota }
import ./packet { Packet }
import ./units { Micros }

type Visitor { flow: Flow, visit: Visit }

pub type Room {
  // Only flows that have packets are kept, and those are the ones that wait in the rota.
  visitors: Map<u64, Visitor> = Map(),
  rota: FlowRota,
  debt: Debt,
  excuses: Excuses,
  pub readonly packet_count: Int = 0,
}
  claim every id: u64 { @rota.is_waiting(id) == @visitors.has(id) }
  claim @debt.max_packet_size == @rota.max_size
  claim every _, visitor in @visitors { visitor.flow.packets().size > 0 }
  claim every id, visitor in @visitors {
    every packet in visitor.flow.packets() { packet.flow == id and packet.size <= @rota.max_size }
  }
  claim @packet_count == @visitors.values().sum(visitor => visitor.flow.packets().size)

// A flow's waiting packets, oldest first.
pub spec fn Room.packets(self, id: u64) -> [Packet] {
  if @visitors.get(id) is some(visitor) { visitor.flow.packets() } else { [] }
}

// Says that this is `before` with the oldest packet of one flow taken out.
pub spec fn Room.is_without(self, packet: Packet, before: Room) -> Bool {
  @packet_count == before.packet_count - 1
    and @max_packet_size() == before.max_packet_size()
    and every id: u64 {
      before.packets(id) == (if id == packet.flow { [packet] } else { [] }) + @packets(id)
    }
}

// How far a flow has got in the rota, in bytes. The lowest that has packets goes next.
pub spec fn Room.position(self, id: u64) -> Int { @rota.position(id) }

// Says that each flow which has kept waiting since `before` has moved on by just what it was sent.
pub spec fn Room.has_charged(self, sent: Packet?, before: Room) -> Bool {
  every id: u64 {
    before.packets(id).size == 0
      or @packets(id).size == 0
      or @position(id)
        == before.position(id)
          + if sent is some(packet) and packet.flow == id { packet.size } else { 0 }
  }
}

pub fn Room.new(max_packet_size: u32) -> Room {
  claim result.is_empty()
    and result.packet_count == 0
    and result.max_packet_size() == max_packet_size

  Room {
    rota: FlowRota.new(max_packet_size),
    debt: Debt.new(max_packet_size),
    excuses: Excuses.new(max_packet_size),
  }
}

pub fn Room.max_packet_size(self) -> u32 { @rota.max_size }

pub fn Room.is_empty(self) -> Bool { @visitors.is_empty() }

// The room is usually empty, and then there's no need to hash the id.
pub fn Room.has(self, id: u64) -> Bool { not @is_empty() and @visitors.has(id) }

pub fn Room.add(edit self, packet: Packet, now: Micros) {
  proved require packet.size <= @max_packet_size()

  claim every id: u64 {
    @packets(id) == (old self).packets(id) + if id == packet.flow { [packet] } else { [] }
  }

  claim not @is_empty() and @packet_count == old @packet_count + 1 and @has_charged(none, old self)
  claim @max_packet_size() == (old self).max_packet_size()

  @rota.sweep()
  edit visitor =
    @visitors.get_or_insert(packet.flow, Visitor { flow: Flow.new(), visit: Visit.new() })
  if visitor.flow.packet_count() == 0 {
    visitor.visit = @excuses.begin(packet.flow, packet.size)
    @rota.join(packet.flow, @debt.take_over(visitor.visit))
  }

  visitor.flow.add(packet, now)
  @packet_count += 1
}

// Makes room by removing the oldest packet of the longest flow, so that an upload which has filled
// the queue doesn't cost a game its packets. Returns none if no flow has more than one, since a
// flow that was emptied would have to leave the rota out of turn.
pub fn Room.shed(edit self) -> Packet? {
  claim if result is some(packet) {
    @is_without(packet, old self)
  } else {
    identical(self, old self)
  }

  claim @is_empty() == (old self).is_empty() and identical(@rota, old @rota)
  claim if result is some(packet) { (old self).packets(packet.flow).size > 1 }
  claim every id: u64 {
    (old self).packets(id).size
      <= if result is some(packet) { (old self).packets(packet.flow).size } else { 1 }
  }

  var longest: u64? = none, most_packets = 1
  for id, visitor in @visitors {
    invariant if longest is some(chosen) {
      @packets(chosen).size == most_packets > 1
    } else {
      most_packets == 1
    }

    invariant every other: u64 { _rest.has(other) or @packets(other).size <= most_packets }

    length = visitor.flow.packet_count()
    if length > most_packets { (longest, most_packets) = (id, length) }
  }

  id = try longest
  @packet_count -= 1
  @visitors[id].flow.remove_first()
}

fn Room.first_flow(self) -> u64 {
  proved require not @is_empty()

  @rota.first() else never
}

// Returns the packet whose turn it is.
pub fn Room.first(self) -> Packet {
  proved require not @is_empty()

  claim result.size <= @max_packet_size() and @packets(result.flow).size > 0
  claim every id: u64 {
    @packets(id).size == 0 or @position(result.flow) <= @position(id)
  }

  @visitors[@first_flow()].flow.first()
}

// Judges the packet whose turn it is, as it's about to leave.
pub fn Room.should_drop_first(edit self, now: Micros) -> Bool {
  proved require not @is_empty()

  claim every id: u64 { @packets(id) == (old self).packets(id) }
  claim @packet_count == old @packet_count and not @is_empty() and @first() == (old self).first()
  claim identical(@rota, old @rota)
  claim if result {
    @packets(@first().flow).sum(packet => packet.size) - @first().size > @max_packet_size()
  }

  id = @first_flow()
  @visitors[id].flow.should_drop_first(@rota.max_size, now)
}

// Removes the packet whose turn it is. It only counts toward its flow's share if it `is_sent`.
pub fn Room.remove_first(edit self, is_sent: Bool) -> Packet {
  proved require not @is_empty()

  claim result == (old self).first() and @is_without(result, old self)
  claim @has_charged(if is_sent { result } else { none }, old self)

  id = @first_flow()
  edit visitor = @visitors[id]
  packet = visitor.flow.remove_first()
  has_more = visitor.flow.packet_count() > 0
  bytes = if is_sent { packet.size } else { 0 }
  front = @rota.front
  @rota.end_turn(bytes, has_more)
  @excuses.count_turn(edit visitor.visit, bytes)
  @debt.pay_off(@rota.front - front)
  if not has_more {
    @excuses.end(id, visitor.visit)
    @debt.leave(visitor.visit, @rota.past_start(id))
    @visitors.swap_remove(id)
  }

  @packet_count -= 1
  packet
}
