// The waiting packets of one connection.

import ./packet { Packet }

pub type Flow { queue: Deque<Packet> = Deque() }

pub fn Flow.new() -> Flow { Flow {} }

pub fn Flow.packet_count(self) -> Int { @queue.size }

pub fn Flow.add(edit self, packet: Packet) { @queue.push_back(packet) }

pub fn Flow.first(self) -> Packet {
  require @queue.size > 0

  @queue[0]
}

pub fn Flow.remove_first(edit self) -> Packet {
  require @queue.size > 0

  @queue.pop_front() else panic("the queue isn't empty")
}
