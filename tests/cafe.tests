// A simulated cafe, whose shaper has rates from 2 to 20 Mbit/s. Unless it says otherwise, four
// stations only play and the rest upload, through a modem that sends in order and drops what
// doesn't fit its buffer. Times are in microseconds, and speeds in bits per second.

import random
import /packet { Packet }
import /settings { Settings, default_settings }
import /shaper { Shaper }
import ./helpers { ms, second }

pub const min_rate = 2_000_000
pub const max_rate = 20_000_000
pub const games_per_second = 250
pub const ten_stations: List<Int> = List.filled(10, 4)

// How the line is from `start` on. `route` is the round trip with no queue.
pub data Phase { start: Int, speed: Int, route: Int = 30 * ms, loses_pings: Bool = false }

pub data Cafe {
  phases: List<Phase>,
  buffer: Int,
  // How many uploads each station has. They slow down on loss.
  uploads: List<Int>,
  // If so, nobody only plays. The one game is marked, and is on the first station of `uploads`.
  has_marked_game: Bool = false,
  // The speed at which that player also floods, with a new flow for each packet.
  flood: Int = 0,
  // The stations that mark their uploads.
  cheats: List<Int> = [],
  // The speed of one more station's stream, which ignores loss.
  stream: Int = 0,
  // The pings go to each of this many servers in turn, and each is 10 ms further than the last.
  servers: Int = 1,
  // This many of them each add up to 100 ms to every answer, at random.
  erratic_servers: Int = 0,
  start_rate: Int = min_rate,
  // The bytes that are in the modem when the shaper starts.
  backlog: Int = 0,
  // Each round trip takes less than this much longer, at random.
  jitter: Int = 2 * ms,
  delay_target: Int = 15 * ms,
  ping_gap: Int = 50 * ms,
  // A ping that takes longer than this is never reported.
  ping_timeout: Int? = none,
}

// What the customers got. Lag is a game packet's time in the shaper and the modem.
pub data Outcome {
  median_lag: Int,
  nine_in_ten_lag: Int,
  games_lost: Int,
  // What the shaper itself did to games, whatever the modem did.
  games_dropped: Int,
  longest_game_wait: Int,
  percent_used: Int,
  // The speed of each station with uploads, and then of the stream's.
  speeds: List<Int>,
  // The longest time for which the rate stayed at `min_rate`.
  longest_at_min_rate: Int,
  // Whether any ping has been reported since the shaper started.
  was_heard: Bool,
}

pub fn draw_route(edit rng: random.Rng) -> Int { (10 + rng.below(140)) * ms }

const game_gap = 16 * ms
const game_size = 100
const ping_size = 64
const stream_size = 1400
const upload_size = 1500

type Upload { station: Int, window: F64 = 2.0, in_flight: Int = 0, cut_at: Int = -1 }

// What a sender hears, a round trip after it sent a packet.
type Reply { due: Int, packet: Packet, is_lost: Bool }

// The packet has left once the line has carried this many bits.
type InModem { last_bit: Int, packet: Packet }

// A packet's id is the time that it was made, and its size shows its kind. An upload's flow is its
// place in `uploads`, and a ping's is its server. The flows of a game and a flood come after those.
type Simulation {
  cafe: Cafe,
  shaper: Shaper,
  rng: random.Rng,
  uploads: List<Upload>,
  now: Int = 0,
  modem: Deque<InModem> = Deque(),
  bits_accepted: Int,
  bits_carried: Int = 0,
  replies: Heap<Reply> = Heap(),
  stream_sent: Int = 0,
  flood_sent: Int = 0,
  was_heard: Bool = false,

  // These count from when the measuring starts.
  lags: List<Int> = [],
  games_lost: Int = 0,
  games_dropped: Int = 0,
  longest_game_wait: Int = 0,
  bytes: List<Int>,
}

// Runs the cafe until `end`, and measures it from `start`.
pub fn Cafe.measure(self, start: Int, end: Int) -> Outcome {
  var simulation = Simulation.new(self)
  while simulation.now < start { simulation.tick() }

  (simulation.lags, simulation.games_lost, simulation.bytes) = ([], 0, simulation.bytes.map(_ => 0))
  (simulation.games_dropped, simulation.longest_game_wait) = (0, 0)
  var capacity = 0, above_min_rate_at = start, longest_at_min_rate = 0
  while simulation.now < end {
    capacity += @phase_at(simulation.now).speed / 1000
    simulation.tick()
    if simulation.shaper.rate() > min_rate { above_min_rate_at = simulation.now }
    longest_at_min_rate = max(longest_at_min_rate, simulation.now - above_min_rate_at)
  }

  lags = simulation.lags.sorted()
  Outcome {
    median_lag: lags[lags.size / 2],
    nine_in_ten_lag: lags[lags.size * 9 / 10],
    games_lost: simulation.games_lost,
    games_dropped: simulation.games_dropped,
    longest_game_wait: simulation.longest_game_wait,
    percent_used: 100 * 8 * simulation.bytes.sum() / capacity,
    speeds: simulation.bytes[@players()..].map(bytes => bytes * 8 * second / (end - start)),
    longest_at_min_rate,
    was_heard: simulation.was_heard,
  }
}

// How many stations only play.
fn Cafe.players(self) -> Int {
  if @has_marked_game { 0 } else { 4 }
}

fn Cafe.phase_at(self, time: Int) -> Phase {
  @phases.last_where(phase => phase.start <= time) else panic("the first phase starts at 0")
}

fn Simulation.new(cafe: Cafe) -> Simulation {
  station_count = cafe.players() + cafe.uploads.size + 1
  var simulation = Simulation {
    cafe,
    shaper: Shaper.new(Settings {
      ..default_settings(u16(station_count), min_rate, max_rate),
      start_rate: cafe.start_rate,
      delay_target: u32(cafe.delay_target),
    }),
    rng: random.new(1),
    uploads: [],
    bits_accepted: cafe.backlog * 8,
    bytes: List.filled(station_count, 0),
  }

  for index, count in cafe.uploads {
    for _ in 0..count {
      simulation.uploads.push(Upload { station: cafe.players() + index })
    }
  }

  for flow in 0..simulation.uploads.size { simulation.fill_window(flow) }
  simulation
}

// Runs for a millisecond.
fn Simulation.tick(edit self) {
  while @replies.peek() is some(first) and first.due <= @now {
    @hear(@replies.pop(is_sooner) else never)
  }

  gap = if @cafe.has_marked_game { game_gap } else { second / games_per_second }
  if @now % gap == 0 { @offer(@now % game_gap / gap, @uploads.size, game_size) }
  while @flood_sent * stream_size * 8 * second < @cafe.flood * @now {
    @flood_sent += 1
    @offer(0, @uploads.size + @flood_sent, stream_size)
  }

  while @stream_sent * stream_size * 8 * second < @cafe.stream * @now {
    @offer(@bytes.size - 1, 0, stream_size)
    @stream_sent += 1
  }

  loop {
    match @shaper.next(@now) {
      :send(packet) => @send(packet)
      :drop(packet) => @drop(packet)
      :wait_until(_) | :idle => break
    }
  }

  if @now % @cafe.ping_gap == 0 and not @cafe.phase_at(@now).loses_pings {
    @send(@new_packet(0, @now / @cafe.ping_gap % @cafe.servers, ping_size))
  }

  @run_line()
  @now += ms
}

fn Simulation.run_line(edit self) {
  speed = @cafe.phase_at(@now).speed
  start = @bits_carried
  @bits_carried = min(start + speed / 1000, @bits_accepted)
  while @modem.first() is some(first) and first.last_bit <= @bits_carried {
    @deliver(first.packet, left_at: @now + (first.last_bit - start) * second / speed)
    _ = @modem.pop_front()
  }
}

fn Simulation.hear(edit self, reply: Reply) {
  sent_at = Int(reply.packet.id)
  if reply.packet.size == ping_size {
    round_trip = reply.due - sent_at
    if @cafe.ping_timeout is some(timeout) and round_trip > timeout { return }
    @was_heard = true
    return @shaper.report_round_trip(u8(reply.packet.flow), u32(round_trip), @now)
  }

  edit upload = @uploads[Int(reply.packet.flow)]
  upload.in_flight -= 1
  if not reply.is_lost {
    upload.window += 1.0 / upload.window
  } else if sent_at > upload.cut_at {
    (upload.window, upload.cut_at) = (max(upload.window * 0.7, 2.0), @now)
  }

  @fill_window(Int(reply.packet.flow))
}

fn Simulation.fill_window(edit self, flow: Int) {
  while F64(@uploads[flow].in_flight) < @uploads[flow].window {
    @uploads[flow].in_flight += 1
    @offer(@uploads[flow].station, flow, upload_size)
  }
}

fn Simulation.new_packet(self, station: Int, flow: Int, size: Int) -> Packet {
  is_marked = (size == game_size and @cafe.has_marked_game) or @cafe.cheats.has(station)
  Packet { id: u64(@now), station: u16(station), flow: u64(flow), size: u32(size), is_marked }
}

fn Simulation.offer(edit self, station: Int, flow: Int, size: Int) {
  packet = @new_packet(station, flow, size)
  match @shaper.enqueue(packet, @now) {
    :queued => {}
    :displaced(older) => @drop(older)
    else => @drop(packet)
  }
}

fn Simulation.drop(edit self, packet: Packet) {
  if packet.size == game_size { @games_dropped += 1 }
  @lose(packet)
}

fn Simulation.send(edit self, packet: Packet) {
  if packet.size == game_size {
    @longest_game_wait = max(@longest_game_wait, @now - Int(packet.id))
  }

  last_bit = @bits_accepted + packet.size * 8
  if last_bit - @bits_carried > @cafe.buffer * 8 { return @lose(packet) }

  @modem.push_back(InModem { last_bit, packet })
  @bits_accepted = last_bit
}

fn Simulation.deliver(edit self, packet: Packet, left_at: Int) {
  if packet.size != ping_size { @bytes[packet.station] += packet.size }
  if packet.size == game_size { @lags.push(left_at - Int(packet.id)) }
  if packet.size == ping_size or packet.size == upload_size {
    @reply(packet, left_at, is_lost: false)
  }
}

fn Simulation.lose(edit self, packet: Packet) {
  if packet.size == game_size { @games_lost += 1 }
  if packet.size == upload_size { @reply(packet, left_at: @now, is_lost: true) }
}

fn Simulation.reply(edit self, packet: Packet, left_at: Int, is_lost: Bool) {
  further = if packet.size == ping_size { @time_at_server(Int(packet.flow)) } else { 0 }
  due = left_at + @cafe.phase_at(@now).route + further + @rng.below(@cafe.jitter)
  @replies.push(Reply { due, packet, is_lost }, is_sooner)
}

// What a ping takes beyond the route.
fn Simulation.time_at_server(edit self, server: Int) -> Int {
  is_erratic = server >= @cafe.servers - @cafe.erratic_servers
  server * 10 * ms + if is_erratic { @rng.below(100 * ms) } else { 0 }
}

fn is_sooner(a: Reply, b: Reply) -> Bool { a.due < b.due }
