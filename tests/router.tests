// A caller for tests. Times are in microseconds, and unless a test gives other settings, the line
// is steady and a full packet takes a millisecond.

import /packet { Packet }
import /settings { Settings, default_settings }
import /shaper { Shaper }

pub fn steady_settings(rate: Int = 12_000_000) -> Settings {
  Settings { ..default_settings(40, rate, rate), max_packet_size: 1500, burst: 1500 }
}

pub fn plain(station: Int, flow: Int, size: Int = 1500, id: Int = 0) -> Packet {
  Packet { id: u64(id), station: u16(station), flow: u64(flow), size: u32(size) }
}

pub fn marked(station: Int, flow: Int, size: Int = 1500, id: Int = 0) -> Packet {
  Packet { ..plain(station, flow, size, id), is_marked: true }
}

// A caller that asks again at each time that it's given.
pub data Router { shaper: Shaper, now: Int = 0, dropped: List<Packet> = [] }

pub fn Router.new(settings: Settings = steady_settings()) -> Router {
  Router { shaper: Shaper.new(settings) }
}

pub fn Router.offer(edit self, packet: Packet, count: Int = 1) {
  for _ in 0..count { expect @shaper.enqueue(packet, @now) == :queued }
}

// Offers a packet that may find its room full. If it displaces another, that one is dropped.
pub fn Router.try_offer(edit self, packet: Packet) {
  if @shaper.enqueue(packet, @now) is :displaced(older) { @dropped.push(older) }
}

// Offers full, unmarked packets in one flow, with ids that count from 0.
pub fn Router.offer_numbered(edit self, station: Int, flow: Int, count: Int) {
  for id in 0..count { @offer(plain(station, flow, id: id)) }
}

// Returns the next packet that's sent, and leaves `now` at the time that it left.
pub fn Router.send(edit self) -> Packet {
  loop {
    match @shaper.next(@now) {
      :send(packet) => return packet
      :drop(packet) => @dropped.push(packet)
      :wait_until(time) => @now = time
      :idle => panic("too few packets were queued")
    }
  }
}

// Returns the next `count` packets that are sent.
pub fn Router.send_many(edit self, count: Int) -> List<Packet> {
  List.filled_by(count, _ => @send())
}

// Sends `count` packets, and returns the flow of each.
pub fn Router.send_flows(edit self, count: Int) -> List<u64> {
  @send_many(count).map(packet => packet.flow)
}

// Sends `count` packets, and returns the station of each.
pub fn Router.send_stations(edit self, count: Int) -> List<u16> {
  @send_many(count).map(packet => packet.station)
}

// Sends whatever is due before `time`, and returns each packet with the time that it left.
pub fn Router.run_until(edit self, time: Int) -> List<(Packet, Int)> {
  var sent = List<(Packet, Int)>()
  while @now < time {
    match @shaper.next(@now) {
      :send(packet) => sent.push((packet, @now))
      :drop(packet) => @dropped.push(packet)
      :wait_until(later) => @now = min(later, time)
      :idle => @now = time
    }
  }

  sent
}

// Sends `count` packets, and writes G for each that's marked and O for each other.
pub fn Router.send_marks(edit self, count: Int) -> Text {
  var marks = ""
  for _ in 0..count {
    marks.add(if @send().is_marked { "G" } else { "O" })
  }

  marks
}

// Asks until none is left, and returns the packets that came back.
pub fn Router.clear(edit self, station: Int) -> List<Packet> {
  var packets = List<Packet>()
  while @shaper.clear(u16(station)) is some(packet) { packets.push(packet) }
  packets
}
