// How far back a station may be put when it's cleared. A fresh start moves it ahead of stations
// that are waiting, so with no limit, a customer who kept logging out could take the whole line.
//
// Say that each of a station's turns had begun where the furthest station then was, if that's
// further on. Then it has been sent no more beyond a waiting station than it would now be ahead of
// that one. Its floor is that place, less what the rule on shares has to spare.

import ./station_rota { StationRota }
import ./units { add_bytes }

// The rule allows twelve full packets, of which a lead and the packet that it sends may take five.
const spare_packets = 7

// With no marks it allows four, of which the packet that's sent may take one.
const spare_unmarked_packets = 3

pub type Floor {
  // For the limit of twelve, which counts all that the station is sent.
  pub readonly all: Int = Int.min_value(),
  // For the limit of four, which only counts ordinary packets.
  pub readonly ordinary: Int = Int.min_value(),
}

pub fn Floor.new() -> Floor { Floor {} }

pub fn Floor.position(self) -> Int { max(@all, @ordinary) }

// Says that this is `before` with a packet counted, in a turn that `rota` had yet to end.
pub spec fn Floor.has_counted(
  self,
  bytes: Int,
  is_game: Bool,
  rota: StationRota,
  before: Floor,
) -> Bool {
  furthest_unmarked = min(rota.furthest, rota.front + rota.max_size)
  @all == max(before.all, rota.furthest - 7 * rota.max_size) + bytes
    and @ordinary
      == if is_game {
        before.ordinary
      } else {
        max(before.ordinary, furthest_unmarked - 3 * rota.max_size) + bytes
      }
}

// Counts a packet that's about to be sent, in a turn that `rota` has yet to end.
pub fn Floor.count_sent(edit self, bytes: u32, is_game: Bool, rota: StationRota) {
  claim @has_counted(bytes, is_game, rota, old self)

  full = Int(rota.max_size)
  @all = add_bytes(max(@all, rota.furthest - spare_packets * full), bytes)
  if is_game { return }

  // A station that marks nothing is never more than a full packet past the front.
  furthest_unmarked = min(rota.furthest - full, rota.front) + full
  @ordinary = add_bytes(max(@ordinary, furthest_unmarked - spare_unmarked_packets * full), bytes)
}
