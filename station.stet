// The waiting packets of one station, whose flows share whatever turns the station gets.

import ./flow { Flow }
import ./packet { Packet }
import ./rota { Rota }

pub type Station {
  // Only flows that have packets are kept, and those are the ones that wait in the rota.
  flows: Map<u64, Flow> = Map(),
  rota: Rota,
  pub readonly packet_count: Int = 0,
}

pub fn Station.new(max_packet_size: u32) -> Station { Station { rota: Rota.new(max_packet_size) } }

pub fn Station.add(edit self, packet: Packet) {
  @flows.get_or_insert(packet.flow, Flow.new()).add(packet)
  @rota.sweep()
  @rota.join(packet.flow)
  @packet_count += 1
}

fn Station.first_flow(self) -> u64 { @rota.first() else panic("a flow is waiting") }

// Returns the packet whose turn it is.
pub fn Station.first(self) -> Packet { @flows[@first_flow()].first() }

// Removes the packet whose turn it is, and counts it toward its flow's share.
pub fn Station.remove_first(edit self) -> Packet {
  id = @first_flow()
  edit flow = @flows[id]
  packet = flow.remove_first()
  has_more = flow.packet_count() > 0
  if not has_more { @flows.swap_remove(id) }
  @rota.end_turn(packet.size, has_more)
  @packet_count -= 1
  packet
}
