// Customers' traffic through a shaper of 30 stations, whose rate is fixed. It's asked what to send
// after each offer and at each time that it gives. Times are in microseconds.

import /packet { Packet }
import /settings { default_settings }
import /shaper { Shaper }
import ./helpers { ms }

// When a sender offers its next packets.
pub type Pace =
  // It offers another whenever one comes back.
  | refills
  // It offers them all again, this long after the last has come back.
  | pauses(Int)
  // It offers them all at this interval.
  | steady(Int)

pub data Sender {
  station: Int,
  sizes: List<Int>,
  pace: Pace,
  // How many flow numbers it uses in turn, moving on each time that it offers all its packets.
  flows: Int = 1,
  is_marked: Bool = false,
  start: Int = 0,
}

// More flow numbers than any sender gets through.
pub const always_new = 1 << 32

pub fn uploader(station: Int) -> Sender { Sender { station, sizes: [1500, 1500], pace: :refills } }

pub fn game(station: Int) -> Sender { Sender { station, sizes: [100], pace: :steady(20 * ms) } }

// An uploader at each station from 1 to `count`.
pub fn uploaders(count: Int) -> List<Sender> { List.filled_by(count, i => uploader(i + 1)) }

// What became of one sender's packets. There's a wait for each that was sent.
pub data Tally { waits: List<Int> = [], bytes: Int = 0, lost: Int = 0 }

pub fn Tally.median_wait(self) -> Int { @waits.sorted()[@waits.size / 2] }

pub fn Tally.longest_wait(self) -> Int { @waits.max() else panic("a packet was sent") }

type Progress { due: Int?, flows_opened: Int = 0, waiting: Int = 0, tally: Tally = Tally {} }

// A packet's id is the time that it was offered, and its flow shows its sender.
type Traffic { shaper: Shaper, senders: List<Sender>, progress: List<Progress>, now: Int = 0 }

// Runs until `end`, and returns each sender's tally from `start`.
pub fn tally(rate: Int, senders: [Sender], start: Int, end: Int) -> List<Tally> {
  var traffic = Traffic {
    shaper: Shaper.new(default_settings(30, rate, rate)),
    senders,
    progress: senders.map(sender => Progress { due: sender.start }),
  }

  while traffic.now < start { traffic.step(until: start) }
  for edit progress in traffic.progress { progress.tally = Tally {} }
  while traffic.now < end { traffic.step(until: end) }
  traffic.progress.map(progress => progress.tally)
}

fn Traffic.step(edit self, until: Int) {
  var wake_at = until
  for index in 0..@senders.size {
    if @progress[index].due == @now { @open_flow(index) }
    wake_at = min(wake_at, @progress[index].due else until)
  }

  match @shaper.next(@now) {
    :send(packet) => @take_back(packet, is_sent: true)
    :drop(packet) => @take_back(packet, is_sent: false)
    :wait_until(time) => @now = min(time, wake_at)
    :idle => @now = wake_at
  }
}

fn Traffic.open_flow(edit self, index: Int) {
  @progress[index].due = if @senders[index].pace is :steady(gap) { @now + gap } else { none }
  @progress[index].flows_opened += 1
  for size in copy @senders[index].sizes { @offer(index, size) }
}

fn Traffic.offer(edit self, index: Int, size: Int) {
  sender = @senders[index]
  packet = Packet {
    id: u64(@now),
    flow: u64(index * always_new + @progress[index].flows_opened % sender.flows),
    size: u32(size),
    station: u16(sender.station),
    is_marked: sender.is_marked,
  }

  @progress[index].waiting += 1
  match @shaper.enqueue(packet, @now) {
    :queued => {}
    :displaced(older) => @take_back(older, is_sent: false)
    else => @take_back(packet, is_sent: false)
  }
}

fn Traffic.take_back(edit self, packet: Packet, is_sent: Bool) {
  index = Int(packet.flow) / always_new
  edit progress = @progress[index]
  progress.waiting -= 1
  if is_sent {
    progress.tally.waits.push(@now - Int(packet.id))
    progress.tally.bytes += packet.size
  } else {
    progress.tally.lost += 1
  }

  match @senders[index].pace {
    :refills => @offer(index, packet.size)
    :pauses(pause) => if progress.waiting == 0 { progress.due = @now + pause }
    :steady(_) => {}
  }
}
