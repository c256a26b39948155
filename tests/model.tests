// Makes long runs of random calls, and checks each answer against a plain record of what happened.
// model_turns.tests and model_debts.tests are parts of that record.

import random
import /packet { Kind, Packet }
import /settings { Settings }
import /shaper { Shaper }
import ./helpers { draw }
import ./model_debts { Debts }
import ./model_turns { Turns, most_members }

const silence = 3_000_000

// A packet that was sent, with all that the rate had allowed up to then, in millionths of a bit.
type Release { bytes: Int, allowed: i128 }

// A flow whose packets have all left from a long queue, since this time.
type LongQueue { since: Int, last_drop_at: Int? = none }

type FlowOrder { turns: Turns, debts: Debts }

fn FlowOrder.new(full: Int) -> FlowOrder {
  FlowOrder { turns: Turns.new(full), debts: Debts.new(full) }
}

type Model {
  settings: Settings,
  // In the order that they arrived.
  waiting: List<Packet> = [],
  arrival_times: Map<u64, Int> = Map(),
  // Each packet's kind, by its id.
  kinds: Map<u64, Kind> = Map(),
  allowances: List<Int>,
  long_queues: Map<(u16, u64), LongQueue> = Map(),
  releases: List<Release> = [],
  // The latest time that the shaper has been given.
  now: Int = 0,
  heard_at: Int? = none,
  // Only what a report does to this is taken from the shaper.
  rate: Int,
  allowed: i128 = 0,
  // What may be sent at once, in millionths of a bit.
  credit: i128,
  stations: Turns,
  // The turns of each station's flows of each kind. A station with many has none, since forgetting
  // its finished flows changes their order a little.
  flows: Map<(u16, Kind), FlowOrder>,
}

fn Model.new(settings: Settings, flow_counts: [Int]) -> Model {
  var flows = Map<(u16, Kind), FlowOrder>()
  for station, count in flow_counts {
    if count > most_members { continue }
    for kind in Kind.all {
      flows[(u16(station), kind)] = FlowOrder.new(settings.max_packet_size)
    }
  }

  Model {
    settings,
    rate: settings.start_rate,
    credit: microbits(settings.burst),
    stations: Turns.new(settings.max_packet_size),
    flows,
    allowances: flow_counts.map(_ => 4 * Int(settings.max_packet_size)),
  }
}

fn microbits(bytes: Int) -> i128 { i128(bytes) * 8_000_000 }

fn Model.count_at(self, station: Int, kind: Kind) -> Int {
  @waiting.count(packet => packet.station == station and @kinds[packet.id] == kind)
}

fn Model.next_kind_at(self, station: Int) -> Kind {
  if @count_at(station, :game) > 0 and @allowances[station] > 0 { :game } else { :ordinary }
}

fn Model.flow_of(self, packet: Packet) -> List<Packet> {
  @waiting.filter(other => other.station == packet.station and other.flow == packet.flow)
}

// The most packets that any flow of this station and kind has waiting.
fn Model.longest_at(self, station: Int, kind: Kind) -> Int {
  var lengths = Map<u64, Int>()
  for packet in @waiting {
    if packet.station == station and @kinds[packet.id] == kind { lengths.increment(packet.flow) }
  }

  lengths.values().max() else 0
}

// No time passes while the clock is behind.
fn Model.read_clock(edit self, clock: Int) {
  earned = i128(max(clock - @now, 0)) * i128(@rate)
  @now = max(@now, clock)
  @allowed += earned
  @credit = min(@credit + earned, microbits(@settings.burst))
}

// The rate after the shaper is asked what to send at `time`.
fn Model.rate_when_asked(self, time: Int) -> Int {
  if @heard_at is some(heard_at) and time >= heard_at + silence {
    @settings.min_rate
  } else {
    @rate
  }
}

// A packet that's handed back has to be the oldest of its flow that hasn't been handed back yet.
fn Model.hand_back(edit self, packet: Packet, is_sent: Bool = false) {
  index =
    @waiting.find_where(other => other.station == packet.station and other.flow == packet.flow)
  expect index is some(at) and @waiting.remove(at) == packet
  @stations.remove(packet.station)
  has_finished = @flow_of(packet).is_empty()
  if edit @flows.get((packet.station, @kinds[packet.id])) is some(flows) {
    flows.turns.remove(Int(packet.flow))
    if is_sent { flows.debts.count_sent(Int(packet.flow), packet.size) }
    if has_finished { flows.debts.end(Int(packet.flow)) }
  }

  if has_finished { @long_queues.swap_remove((packet.station, packet.flow)) }
  if @count_at(packet.station, :ordinary) == 0 {
    @allowances[packet.station] = 4 * Int(@settings.max_packet_size)
  }
}

// One that isn't displaced has to be of the kind whose turn it is at its station.
fn Model.hand_back_next(edit self, packet: Packet, is_sent: Bool = false) {
  expect @kinds[packet.id] == @next_kind_at(packet.station)
  @hand_back(packet, is_sent)
}

fn Model.use_allowance(edit self, packet: Packet) {
  if @count_at(packet.station, :ordinary) == 0 { return }
  change = Int(packet.size) * if @kinds[packet.id] is :game { -1 } else { 3 }
  edit allowance = @allowances[packet.station]
  allowance = min(allowance + change, 4 * Int(@settings.max_packet_size))
}

fn Model.check_rate(edit self, packet: Packet) {
  @credit -= microbits(packet.size)
  @releases.push(Release { bytes: packet.size, allowed: @allowed })
  var bytes = 0
  for release in reverse @releases {
    bytes += release.bytes
    expect microbits(bytes - @settings.burst) <= @allowed - release.allowed
  }
}

fn Model.check_turn(edit self, packet: Packet, games_next: [Int]) {
  @stations.check_sent(packet.station, packet.size, games_next)
  if edit @flows.get((packet.station, @kinds[packet.id])) is some(flows) {
    flows.turns.check_sent(Int(packet.flow), packet.size)
  }
}

// A flow first loses a packet when its queue has been long for 100 ms, and then at least that
// often.
fn Model.check_drop(edit self, packet: Packet, is_dropped: Bool) {
  flow = (packet.station, packet.flow)
  bytes_behind = @flow_of(packet).sum(behind => Int(behind.size))
  if @now - @arrival_times[packet.id] < 5000 or bytes_behind <= @settings.max_packet_size {
    @long_queues.swap_remove(flow)
    expect not is_dropped
    return
  }

  edit queue = @long_queues.get_or_insert(flow, LongQueue { since: @now })
  is_due = @now - (queue.last_drop_at else queue.since) >= 100_000
  expect is_dropped == is_due or (is_dropped and queue.last_drop_at is not none)
  if is_dropped { queue.last_drop_at = @now }
}

// A packet has to leave at the time that was given, which is the first that the rate allows.
fn Model.check_wait(self, shaper: Shaper, time: Int) {
  var early = copy shaper, punctual = copy shaper
  size = match punctual.next(time) {
    :send(packet) | :drop(packet) => packet.size
    else => panic("nothing left at the time that was given")
  }

  missing = microbits(size) - @credit - i128(time - 1 - @now) * i128(@rate)
  expect time > @now and 0 < missing <= i128(@rate)

  // Asking early gives the same time, unless a silence has begun and the rest is earned more
  // slowly.
  rest = Int(missing).ceil_div(@rate_when_asked(time - 1))
  expect early.next(time - 1) == :wait_until(time - 1 + rest)
}

fn Model.offer(edit self, edit shaper: Shaper, packet: Packet, clock: Int) {
  @read_clock(clock)
  arrival = shaper.enqueue(packet, clock)
  if packet.station >= @settings.station_count {
    expect arrival == :unknown_station
    return
  }

  if packet.size == 0 or packet.size > @settings.max_packet_size {
    expect arrival == :bad_size
    return
  }

  kind: Kind = if @flow_of(packet).first() is some(earlier) {
    @kinds[earlier.id]
  } else if packet.is_marked {
    :game
  } else {
    :ordinary
  }

  limit = if kind is :game { @settings.game_queue_limit } else { @settings.queue_limit }
  is_full = @count_at(packet.station, kind) == limit
  match arrival {
    :queued => expect not is_full
    :displaced(older) => {
      expect is_full and older.station == packet.station and @kinds[older.id] == kind
      expect @flow_of(older).size == @longest_at(packet.station, kind) > 1
      @hand_back(older)
    }
    refusal => {
      expect is_full and refusal == :queue_full and @longest_at(packet.station, kind) == 1
      return
    }
  }

  was_empty = @flow_of(packet).is_empty()
  @waiting.push(packet)
  @arrival_times[packet.id] = @now
  @kinds[packet.id] = kind
  @stations.add(packet.station, is_game: kind is :game)
  if edit @flows.get((packet.station, @kinds[packet.id])) is some(flows) {
    flow = Int(packet.flow)
    flows.turns.add(flow)
    if was_empty and flows.debts.begin(flow, packet.size) { flows.turns.forfeit_savings(flow) }
  }
}

fn Model.ask(edit self, edit shaper: Shaper, clock: Int) {
  @read_clock(clock)
  @rate = @rate_when_asked(@now)
  match shaper.next(clock) {
    :send(packet) => {
      stations = List.filled_by(@settings.station_count, station => station)
      games_next = stations.filter(station => @next_kind_at(station) is :game)
      @hand_back_next(packet, is_sent: true)
      @use_allowance(packet)
      @check_rate(packet)
      @check_turn(packet, games_next)
      @check_drop(packet, is_dropped: false)
    }
    :drop(packet) => {
      @hand_back_next(packet)
      @check_drop(packet, is_dropped: true)
    }
    :wait_until(time) => @check_wait(shaper, time)
    :idle => expect @waiting.is_empty()
  }
}

fn Model.report(edit self, edit shaper: Shaper, server: u8, round_trip: u32, clock: Int) {
  @read_clock(clock)
  shaper.report_round_trip(server, round_trip, clock)
  (@heard_at, @rate) = (@now, shaper.rate())
  expect @settings.min_rate <= @rate <= @settings.max_rate
}

// Asks once, and says whether none was left.
fn Model.clear(edit self, edit shaper: Shaper, station: u16) -> Bool {
  if shaper.clear(station) is some(packet) {
    expect packet.station == station
    @hand_back(packet)
    return false
  }

  expect not @waiting.any(packet => packet.station == station)
  if station >= @settings.station_count { return true }

  @stations.restart(station)
  for kind in Kind.all {
    if edit @flows.get((station, kind)) is some(flows) {
      flows = FlowOrder.new(@settings.max_packet_size)
    }
  }

  true
}

fn draw_settings(edit rng: random.Rng) -> Settings {
  min_rate = draw(edit rng, [1, 100_000, 100_000, 2_000_000, 25_000_000_000])
  max_rate = min_rate * draw(edit rng, [1, 2, 40, 40])
  full = draw(edit rng, [1, 64, 1500, 1500, 65_535])
  Settings {
    station_count: u16(1 + rng.below(most_members)),
    min_rate,
    start_rate: min_rate + rng.below(max_rate - min_rate + 1),
    max_rate,
    delay_target: u32(draw(edit rng, [0, 15_000, 15_000, 100_000])),
    max_packet_size: u32(full),
    burst: u32(full + draw(edit rng, [0, 500, 20 * full])),
    queue_limit: u32(draw(edit rng, [1, 3, 20, 20, 200])),
    game_queue_limit: u32(draw(edit rng, [1, 3, 20, 100])),
  }
}

// Low numbers are drawn most, so that some stations and flows are busy while others are light.
fn draw_member(edit rng: random.Rng, count: Int) -> Int { rng.below(1 + rng.below(count)) }

// One in fifty or so is from no station, or has a size that's refused.
fn draw_packet(edit rng: random.Rng, id: Int, settings: Settings, flow_counts: [Int]) -> Packet {
  full = Int(settings.max_packet_size)
  station = if rng.below(100) == 0 {
    Int(settings.station_count)
  } else {
    draw_member(edit rng, settings.station_count)
  }

  sizes = if rng.below(100) == 0 {
    [0, 0, full + 1, Int(u32.max_value())]
  } else {
    [1, 1 + full / 15, full, 1 + rng.below(full)]
  }

  Packet {
    id: u64(id),
    flow: u64(draw_member(edit rng, flow_counts[station])),
    size: u32(draw(edit rng, sizes)),
    station: u16(station),
  }
}

// Each station marks a share of its packets, which is drawn from `percents_marked`. A station is
// cleared, wholly or by one packet, before `percent_cleared` of the other calls.
fn make_random_calls(seed: u32, percents_marked: [Int], percent_cleared: Int = 0) {
  var rng = random.new(seed)
  marks = List.filled_by(most_members + 1, _ => draw(edit rng, percents_marked))
  settings = draw_settings(edit rng)
  flow_counts = List.filled_by(most_members + 1, _ => draw(edit rng, [1, 4, 4, 1000]))
  var shaper = Shaper.new(settings), model = Model.new(settings, flow_counts)

  arrivals = 10 + rng.below(40)
  packet_time = Int(settings.max_packet_size) * 8_000_000 / settings.start_rate
  longest_step = 2 + draw(edit rng, [20_000, packet_time, 4 * packet_time])
  var clock = draw(edit rng, [0, 1_800_000_000_000_000, (1 << 62) - (1 << 56)])
  for id in 0..1500 {
    if percent_cleared > 0 and rng.below(100) < percent_cleared {
      station = u16(draw_member(edit rng, settings.station_count + 1))
      is_whole = rng.below(4) > 0
      while not model.clear(edit shaper, station) and is_whole {}
    }

    choice = rng.below(100)
    if choice < arrivals {
      var packet = draw_packet(edit rng, id, settings, flow_counts)
      packet.is_marked = rng.below(100) < marks[packet.station]
      model.offer(edit shaper, packet, clock)
    } else if choice < 79 {
      model.ask(edit shaper, clock)
    } else if choice < 80 and rng.below(4) == 0 and model.heard_at is some(heard_at) {
      // This is the edge of a silence.
      clock = heard_at + silence - draw(edit rng, [0, 1, rng.below(longest_step)]).clamp(0, silence)
    } else if choice < 93 {
      // A long pause lets a probe begin.
      clock += if rng.below(50) == 0 { 20_000_000 } else { rng.below(longest_step) }
    } else if choice < 94 {
      clock = max(clock - rng.below(4 * longest_step), 0)
    } else if choice < 99 {
      round_trip = 20_000 + rng.below(3) * rng.below(200_000)
      model.report(edit shaper, u8(rng.below(2)), u32(round_trip), clock)
    } else if shaper.discard() is some(packet) {
      model.hand_back_next(packet)
    }

    expect shaper.rate() == model.rate
  }

  while shaper.discard() is some(packet) { model.hand_back_next(packet) }
  expect model.waiting.is_empty()
}

test "random calls keep order, turns and the rate, and drop only what they should" (seed: u32) {
  make_random_calls(seed, percents_marked: [0])
}

test "random calls with marks keep order, the rate, and each kind's room and turns" (seed: u32) {
  make_random_calls(seed, percents_marked: [0, 10, 50, 50, 100])
}

test "random calls keep order, turns and the rate however often stations are cleared" (seed: u32) {
  percents_marked: List<Int> = if seed % 2 == 0 { [0] } else { [0, 10, 50, 50, 100] }
  make_random_calls(seed, percents_marked, percent_cleared: [1, 5, 30][Int(seed % 3)])
}
