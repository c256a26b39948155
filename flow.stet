// The waiting packets of one connection.

import ./codel { Codel }
import ./packet { Packet }
import ./units { Micros, add_bytes }

type Entry { packet: Packet, arrived_at: Micros }

pub type Flow { queue: Deque<Entry> = Deque(), bytes: Int = 0, codel: Codel }
  claim @bytes == @queue.items().sum(entry => entry.packet.size)

// The waiting packets, oldest first.
pub spec fn Flow.packets(self) -> [Packet] { @queue.items().map(entry => entry.packet) }

pub fn Flow.new() -> Flow { Flow { codel: Codel.new() } }

pub fn Flow.packet_count(self) -> Int {
  claim result == @packets().size

  @queue.size
}

pub fn Flow.add(edit self, packet: Packet, now: Micros) {
  claim @packets() == (old self).packets() + [packet]

  @queue.push_back(Entry { packet, arrived_at: now })
  @bytes = add_bytes(@bytes, packet.size)
}

pub fn Flow.first(self) -> Packet {
  require @queue.size > 0

  claim result == @packets()[0]

  @queue[0].packet
}

// Judges the first packet as it's about to leave.
pub fn Flow.should_drop_first(edit self, max_packet_size: u32, now: Micros) -> Bool {
  require @queue.size > 0

  claim @packets() == (old self).packets()
  claim if result {
    @packets().sum(packet => packet.size) - @first().size > max_packet_size
  }

  entry = @queue[0]
  has_backlog = @bytes - entry.packet.size > max_packet_size
  @codel.should_drop(now - entry.arrived_at, has_backlog, now)
}

pub fn Flow.remove_first(edit self) -> Packet {
  require @queue.size > 0

  claim [result] + @packets() == (old self).packets()

  entry = @queue.pop_front() else never
  @bytes -= entry.packet.size
  entry.packet
}
