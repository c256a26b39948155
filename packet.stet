// All that the library knows of a packet. Its bytes stay with the caller.
pub data Packet {
  // The caller's own name for it, such as a buffer's index or address. It's only handed back.
  id: u64,
  // Any number that tells the station's connections apart, such as a hash of addresses and ports.
  flow: u64,
  // The bytes that it takes on the line, with any framing.
  size: u32,
  // The PC or phone that sent it, counting from 0.
  station: u16,
  // Whether it's from a game. A flow is a game flow if the packet that found it empty was marked,
  // and stays so until it's next empty.
  is_marked: Bool = false,
}

// Which of its station's two rooms a flow waits in. All its packets are of its kind.
pub type Kind = game | ordinary

// A list of just this packet if it's in this flow, and otherwise an empty one.
pub spec fn part_in(packet: Packet?, station: u16, flow: u64) -> [Packet] {
  if packet is some(it) and it.station == station and it.flow == flow { [it] } else { [] }
}

// The packet's size if it's from this station, and otherwise 0.
pub spec fn bytes_for(packet: Packet?, station: u16) -> Int {
  if packet is some(it) and it.station == station { it.size } else { 0 }
}

// The packet's size if it's in this flow, and otherwise 0.
pub spec fn bytes_in(packet: Packet?, station: u16, flow: u64) -> Int {
  if packet is some(it) and it.station == station and it.flow == flow { it.size } else { 0 }
}
