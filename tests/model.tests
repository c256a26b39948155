// Makes long runs of random calls, and checks each answer against a plain record of what happened.

import random
import /packet { Packet }
import /settings { Settings, default_settings }
import /shaper { Shaper }

const station_count = 3
const full = 1500
const burst = 2000
const queue_limit = 20

// A packet that was sent, with all that the rate had allowed up to then, in millionths of a bit.
type Release { bytes: Int, allowed: Int }

type Model {
  // In the order that they arrived.
  waiting: List<Packet> = [],
  releases: List<Release> = [],
  now: Int = 0,
  allowed: Int = 0,
  // `lead[a][b]` is the most that a has been sent beyond b, over any time up to now in which b has
  // always had packets waiting.
  lead: [[Int; station_count]; station_count] = [[0; station_count]; station_count],
}

fn Model.count_at(self, station: Int) -> Int { @waiting.count(packet => packet.station == station) }

// A packet that's handed back has to be the oldest of its flow that hasn't been handed back yet.
fn Model.hand_back(edit self, packet: Packet) {
  index =
    @waiting.find_where(other => other.station == packet.station and other.flow == packet.flow)
  expect index is some(at) and @waiting.remove(at) == packet
}

fn Model.check_rate(edit self, packet: Packet) {
  @releases.push(Release { bytes: packet.size, allowed: @allowed })
  var bytes = 0
  for release in reverse @releases {
    bytes += release.bytes
    expect (bytes - burst) * 8_000_000 <= @allowed - release.allowed
  }
}

fn Model.check_shares(edit self, packet: Packet) {
  sender = Int(packet.station)
  for other in 0..station_count {
    if other == sender { continue }
    @lead[other][sender] = max(@lead[other][sender] - packet.size, 0)
    @lead[sender][other] = if @count_at(other) > 0 { @lead[sender][other] + packet.size } else { 0 }
    expect @lead[sender][other] <= 4 * full
  }
}

fn Model.offer(edit self, edit shaper: Shaper, packet: Packet) {
  is_full = @count_at(packet.station) == queue_limit
  match shaper.enqueue(packet, @now) {
    :queued => expect not is_full
    :displaced(older) => {
      expect is_full and older.station == packet.station
      @hand_back(older)
    }
    refusal => {
      expect is_full and refusal == :queue_full
      return
    }
  }

  if @count_at(packet.station) == 0 {
    for edit leads in @lead { leads[packet.station] = 0 }
  }

  @waiting.push(packet)
}

fn Model.ask(edit self, edit shaper: Shaper) {
  match shaper.next(@now) {
    :send(packet) => {
      @hand_back(packet)
      @check_rate(packet)
      @check_shares(packet)
    }
    :drop(packet) => @hand_back(packet)
    :wait_until(time) => {
      var early = copy shaper, punctual = copy shaper
      expect time > @now and early.next(time - 1) == :wait_until(time)
      expect punctual.next(time) is :send(_) | :drop(_)
    }
    :idle => expect @waiting.is_empty()
  }
}

test "random calls keep order, shares and the rate, and lose no packet" (seed: u32) {
  var rng = random.new(seed), model = Model {}
  var shaper = Shaper.new(Settings {
    ..default_settings(station_count, 100_000, 4_000_000),
    start_rate: 2_000_000,
    max_packet_size: full,
    burst,
    queue_limit,
  })

  flow_counts = [1, 4, 1000]
  arrivals = 10 + rng.below(40)
  for id in 0..1500 {
    choice = rng.below(100)
    if choice < arrivals {
      station = rng.below(station_count)
      flow = rng.below(flow_counts[station])
      size = [1, 100, full, 1 + rng.below(full)][rng.below(4)]
      model.offer(edit shaper, Packet {
        id: u64(id),
        flow: u64(flow),
        size: u32(size),
        station: u16(station),
      })
    } else if choice < 80 {
      model.ask(edit shaper)
    } else if choice < 94 {
      elapsed = rng.below(20_000)
      model.now += elapsed
      model.allowed += elapsed * shaper.rate()
    } else if choice < 99 {
      shaper.report_round_trip(0, u32(20_000 + rng.below(3) * rng.below(200_000)), model.now)
      expect 100_000 <= shaper.rate() <= 4_000_000
    } else if shaper.discard() is some(packet) {
      model.hand_back(packet)
    }
  }

  while shaper.discard() is some(packet) { model.hand_back(packet) }
  expect model.waiting.is_empty()
}
