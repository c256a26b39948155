// What the owner can choose, and which choices make sense.

import ./packet { Kind }
import ./units { BitsPerSecond, highest_rate }

pub data Settings {
  // Stations are numbered from 0 up to one less than this.
  station_count: u16,
  // The rate stays from `min_rate` to `max_rate`, in bits per second. Choose a `min_rate` that's
  // well under the line's usual worst, and a `max_rate` that's near its best.
  min_rate: Int,
  start_rate: Int,
  max_rate: Int,
  // The microseconds of delay upstream that are put up with. Make it twice the line's jitter or
  // more.
  delay_target: u32,
  // The most bytes that a packet may have.
  max_packet_size: u32,
  // The bytes that may leave at once. It has to hold the largest packet, and to fill the line it
  // also has to cover the time by which the caller wakes late.
  burst: u32,
  // The most ordinary packets that each station may have waiting. A packet that finds them full
  // takes time in proportion to its station's flows.
  queue_limit: u32,
  // The same for game packets, which have a room of their own.
  game_queue_limit: u32,
}

pub type BadSettings =
  // `station_count` is 0.
  | no_stations
  // The rates aren't in order, or aren't from 1 bit to 1 terabit per second.
  | bad_rates
  // `max_packet_size` is 0 or is more than `burst`.
  | bad_sizes
  // `queue_limit` or `game_queue_limit` is 0.
  | no_room

const ethernet_frame_size = 1514

// Returns settings that suit an Ethernet cafe. They start at the lowest rate, and the burst is one
// full packet and a millisecond at the highest.
export fn default_settings(station_count: u16, min_rate: Int, max_rate: Int) -> Settings {
  // A rate that's out of range is left for `Shaper.new` to refuse.
  bytes_per_millisecond = (BitsPerSecond.of(max_rate) else 0) / 8000
  Settings {
    station_count,
    min_rate,
    start_rate: min_rate,
    max_rate,
    delay_target: 15_000,
    max_packet_size: ethernet_frame_size,
    burst: u32(ethernet_frame_size + bytes_per_millisecond),
    queue_limit: 1000,
    game_queue_limit: 100,
  }
}

pub fn Settings.problem(self) -> BadSettings? {
  if @station_count == 0 { return :no_stations }
  if not 1 <= @min_rate <= @start_rate <= @max_rate <= highest_rate { return :bad_rates }
  if not 0 < @max_packet_size <= @burst { return :bad_sizes }
  if @queue_limit == 0 or @game_queue_limit == 0 { return :no_room }
  none
}

pub fn Settings.limit_for(self, kind: Kind) -> u32 {
  if kind is :game { @game_queue_limit } else { @queue_limit }
}
