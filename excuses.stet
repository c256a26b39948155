// Decides which flows are excused from debts (debt.stet).
//
// A game's flow finishes with nearly every packet, and mustn't wait for all the uploads just
// because it came after a short flow. So a flow that comes back with more small packets is excused.
// A run of short flows that reuses its numbers looks the same, except that its flows follow each
// other with nothing sent in between. So excused flows hand on a count of their bytes, and the
// excuse ends when that nears a full packet.

import ./flow_rota { most_past_start }
import ./recent_flows { RecentFlows }

// A packet is small if this many fit in a full one.
const small_per_full = 3

// A flow's time in a room, from the packet that finds it empty until it's next empty.
pub type Visit {
  pub readonly is_excused: Bool = false,
  // Whether it has only been sent small packets.
  pub readonly is_small: Bool = true,
  // The count that it was handed, and all that it has been sent since.
  pub readonly bytes: Size = 0,
}

pub fn Visit.new() -> Visit { Visit {} }

pub type Excuses {
  max_packet_size: u32,
  // The flows whose last visit was small.
  small_flows: RecentFlows,
  // The count for the next flow that asks to be excused. Whatever is sent before then is taken off.
  bytes_in_a_row: Size = 0,
  last_excused: u64? = none,
}

pub fn Excuses.new(max_packet_size: u32) -> Excuses {
  Excuses { max_packet_size, small_flows: RecentFlows.new() }
}

// Begins a visit whose first packet has this size.
pub fn Excuses.begin(edit self, flow: u64, size: u32) -> Visit {
  if not (@is_small(size) and @small_flows.has(flow)) { return Visit {} }

  // The limit is lower for larger packets, so that a run of them reaches it before a game does.
  bytes = replace(edit @bytes_in_a_row, 0)
  is_under_limit = bytes + small_per_full * Int(size) <= @max_packet_size
  Visit { is_excused: @last_excused == flow or is_under_limit, bytes }
}

// Counts a turn in which a visit was sent `bytes`.
pub fn Excuses.count_turn(edit self, edit visit: Visit, bytes: u32) {
  visit.bytes = @add_up(visit.bytes, bytes)
  visit.is_small = visit.is_small and @is_small(bytes)
  @bytes_in_a_row = max(@bytes_in_a_row - bytes, 0)
}

pub fn Excuses.end(edit self, flow: u64, visit: Visit) {
  if not visit.is_small { return @small_flows.remove(flow) }

  @small_flows.add(flow)
  if visit.is_excused {
    (@bytes_in_a_row, @last_excused) = (@add_up(@bytes_in_a_row, visit.bytes), flow)
  }
}

fn Excuses.is_small(self, size: u32) -> Bool { size <= @max_packet_size / small_per_full }

// A count may become a debt, so it stops where debts do.
fn Excuses.add_up(self, a: Size, b: Size) -> Size { min(a + b, most_past_start(@max_packet_size)) }
