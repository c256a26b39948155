// Makes a run of short flows count as one long flow. Each new flow has a head start in its room's
// rota, so a run of them would always go first. So a flow that finishes leaves a debt, which is how
// far it got past that head start, and the next flow to begin starts that much further on.
//
// A game's flow finishes with nearly every packet too, and mustn't wait for all the uploads just
// because it came next. So a flow that comes back with more small packets is excused, and neither
// takes over the debt nor adds to it. A run that reuses its flow numbers looks the same, except
// that its flows follow each other with nothing sent in between. So excused flows hand on a count
// of their bytes, and the excuse ends when that nears a full packet.

import ./units { add_bytes }

// A flow's time in a room, from the packet that finds it empty until it's next empty.
pub type Visit {
  is_excused: Bool = false,
  // Whether it has only been sent small packets.
  is_small: Bool = true,
  // What it has been sent and any count that it was handed, up to the most that can be owed.
  bytes: Size = 0,
}

pub fn Visit.new() -> Visit { Visit {} }

// A packet is small if this many fit in a full one.
const small_per_full = 3

// At least this many of the latest small visits are remembered.
const remembered_visits = 64

pub type Debt {
  pub readonly max_packet_size: u32,
  // The bytes that the next flows take over, unless they're excused.
  owed: Int where it >= 0 = 0,
  // The count for the next excused flow. Whatever is sent before that begins is taken off it.
  excused_bytes: Size = 0,
  last_excused: u64? = none,
  // The flows whose last visit was small. The older ones are forgotten together.
  small_flows: Set<u64> = Set(),
  older_small_flows: Set<u64> = Set(),
}

pub fn Debt.new(max_packet_size: u32) -> Debt { Debt { max_packet_size } }

// Begins a visit whose first packet has this size. Returns the bytes that it takes over.
pub fn Debt.begin(edit self, flow: u64, edit visit: Visit, size: u32) -> Size {
  claim result <= 2 * @max_packet_size and @max_packet_size == old @max_packet_size

  if @is_small(size) and (@small_flows.has(flow) or @older_small_flows.has(flow)) {
    // The limit is lower for larger packets, so that a run of them reaches it before a game does.
    bytes = replace(edit @excused_bytes, 0)
    if @last_excused == flow or bytes + small_per_full * Int(size) <= @max_packet_size {
      visit = Visit { is_excused: true, bytes }
      return 0
    }

    @owe(bytes)
  }

  taken = min(@owed, @most())
  @owed -= taken
  taken
}

// Counts a turn in which a visit was sent `bytes`, and the rota's front moved by `progress`.
pub fn Debt.count_turn(edit self, edit visit: Visit, bytes: u32, progress: Int) {
  proved require progress >= 0

  claim @max_packet_size == old @max_packet_size

  visit.bytes = @add_up(visit.bytes, bytes)
  visit.is_small = visit.is_small and @is_small(bytes)
  @owed = max(@owed - progress, 0)
  @excused_bytes = max(@excused_bytes - bytes, 0)
}

// Ends a visit, which has left its flow this far past where a new one would start.
pub fn Debt.end(edit self, flow: u64, visit: Visit, past_start: Size) {
  claim @max_packet_size == old @max_packet_size

  if visit.is_small { @remember(flow) } else { @forget(flow) }
  if not visit.is_excused {
    @owe(past_start)
  } else if visit.is_small {
    (@excused_bytes, @last_excused) = (@add_up(@excused_bytes, visit.bytes), flow)
  } else {
    // It shouldn't have been excused. None of this is let off, or many such visits would be free.
    @owed = add_bytes(@owed, past_start)
  }
}

// One long flow is never further than this past where a new one would start.
fn Debt.most(self) -> Size { 2 * Int(@max_packet_size) }

fn Debt.add_up(self, a: Size, b: Size) -> Size { min(a + b, @most()) }

// A crowd of flows that finish together leaves no more than one long flow could owe.
fn Debt.owe(edit self, bytes: Size) {
  if @owed < @most() { @owed = @add_up(@owed, bytes) }
}

fn Debt.is_small(self, size: u32) -> Bool { size <= @max_packet_size / small_per_full }

fn Debt.remember(edit self, flow: u64) {
  if @small_flows.size >= remembered_visits {
    swap(edit @small_flows, edit @older_small_flows)
    @small_flows.clear()
  }

  @small_flows.add(flow)
}

fn Debt.forget(edit self, flow: u64) {
  @small_flows.swap_remove(flow)
  @older_small_flows.swap_remove(flow)
}
