// The waiting packets of one station, whose flows share whatever turns the station gets.

import ./flow { Flow }
import ./packet { Packet }
import ./rota { Rota }
import ./units { Micros }

pub type Station {
  // Only flows that have packets are kept, and those are the ones that wait in the rota.
  flows: Map<u64, Flow> = Map(),
  rota: Rota,
  pub readonly packet_count: Int = 0,
}

pub fn Station.new(max_packet_size: u32) -> Station { Station { rota: Rota.new(max_packet_size) } }

pub fn Station.add(edit self, packet: Packet, now: Micros) {
  @flows.get_or_insert(packet.flow, Flow.new()).add(packet, now)
  @rota.sweep()
  @rota.join(packet.flow)
  @packet_count += 1
}

// Makes room by removing the oldest packet of the longest flow, so that an upload which has filled
// the queue doesn't cost a game its packets. Returns none if no flow has more than one, since a
// flow that was emptied would have to leave the rota out of turn.
pub fn Station.shed(edit self) -> Packet? {
  var longest: u64? = none, most_packets = 1
  for id, flow in @flows {
    if flow.packet_count() > most_packets { (longest, most_packets) = (id, flow.packet_count()) }
  }

  id = try longest
  @packet_count -= 1
  @flows[id].remove_first()
}

fn Station.first_flow(self) -> u64 { @rota.first() else panic("a flow is waiting") }

// Returns the packet whose turn it is.
pub fn Station.first(self) -> Packet { @flows[@first_flow()].first() }

// Judges the packet whose turn it is, as it's about to leave.
pub fn Station.should_drop_first(edit self, now: Micros) -> Bool {
  id = @first_flow()
  @flows[id].should_drop_first(@rota.max_size, now)
}

// Removes the packet whose turn it is. It only counts toward its flow's share if it `is_sent`.
pub fn Station.remove_first(edit self, is_sent: Bool) -> Packet {
  id = @first_flow()
  edit flow = @flows[id]
  packet = flow.remove_first()
  has_more = flow.packet_count() > 0
  if not has_more { @flows.swap_remove(id) }
  @rota.end_turn(if is_sent { packet.size } else { 0 }, has_more)
  @packet_count -= 1
  packet
}
