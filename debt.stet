// Makes a run of short flows count as one long flow. Each new flow has a head start in its room's
// rota, so a run of them would always go first. So a flow that finishes leaves a debt, which is how
// far it got past where a new one starts, and the next flow to begin starts that much further on.
// A flow that's excused (excuses.stet) neither takes over the debt nor adds to it.

import ./excuses { Visit }
import ./flow_rota { most_past_start }
import ./units { add_bytes }

pub type Debt { pub readonly max_packet_size: u32, owed: Int where it >= 0 = 0 }
  claim every method { @max_packet_size == old @max_packet_size }

pub fn Debt.new(max_packet_size: u32) -> Debt { Debt { max_packet_size } }

// Returns the bytes that a visit takes over as it begins.
pub fn Debt.take_over(edit self, visit: Visit) -> Size {
  claim result <= 2 * @max_packet_size

  if visit.is_excused { return 0 }

  // If it was handed a count, its run has just lost its excuse, and owes for what it was sent.
  @add(visit.bytes)
  taken = min(@owed, most_past_start(@max_packet_size))
  @owed -= taken
  taken
}

// `progress` is how far the rota's front has moved, as the other flows were served.
pub fn Debt.pay_off(edit self, progress: Int) {
  proved require progress >= 0

  @owed = max(@owed - progress, 0)
}

// Ends a visit, which has left its flow this far past where a new one would start.
pub fn Debt.leave(edit self, visit: Visit, past_start: Size) {
  if not visit.is_excused {
    @add(past_start)
  } else if not visit.is_small {
    // It shouldn't have been excused. None of this is let off, or many such visits would be free.
    @owed = add_bytes(@owed, past_start)
  }
}

// A crowd of flows that finish together leaves no more than one long flow could owe.
fn Debt.add(edit self, bytes: Size) {
  most = most_past_start(@max_packet_size)
  if @owed < most { @owed = min(@owed + bytes, most) }
}
