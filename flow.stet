// The waiting packets of one connection.

import ./codel { Codel }
import ./packet { Packet }
import ./units { Micros }

type Entry { packet: Packet, arrived_at: Micros }

pub type Flow { queue: Deque<Entry> = Deque(), bytes: Int = 0, codel: Codel }

pub fn Flow.new() -> Flow { Flow { codel: Codel.new() } }

pub fn Flow.packet_count(self) -> Int { @queue.size }

pub fn Flow.add(edit self, packet: Packet, now: Micros) {
  @queue.push_back(Entry { packet, arrived_at: now })
  @bytes += packet.size
}

pub fn Flow.first(self) -> Packet {
  require @queue.size > 0

  @queue[0].packet
}

// Judges the first packet as it's about to leave.
pub fn Flow.should_drop_first(edit self, max_packet_size: u32, now: Micros) -> Bool {
  require @queue.size > 0

  entry = @queue[0]
  has_backlog = @bytes - entry.packet.size > max_packet_size
  @codel.should_drop(now - entry.arrived_at, has_backlog, now)
}

pub fn Flow.remove_first(edit self) -> Packet {
  require @queue.size > 0

  entry = @queue.pop_front() else panic("the queue isn't empty")
  @bytes -= entry.packet.size
  entry.packet
}
