// What the two rotas have in common. Each decides whose turn it is, so that all who keep waiting
// are served the same number of bytes. The line has a rota of stations (station_rota.stet), and
// each room has a rota of flows (flow_rota.stet).
//
// This is start-time fair queueing. Each member has a position, which moves on by the bytes that
// it's served, and the lowest position goes next. A rota's front is how far the busy members have
// got. It follows them as they have their turns, and never moves back.
//
// A new member starts one full packet behind the front, and that distance is its head start. So one
// that uses less than its share goes before all those that keep the line busy. A resting member
// keeps its position if that's further on, or it could get a new head start with every packet.

// A member's place in a line. The ticket breaks ties, in the order of arrival.
pub data Turn { position: Int, ticket: Int, member: u64 }

// Where a new member starts. `max_size` is the most bytes that one turn can be for.
pub inline fn fresh_position(front: Int, max_size: u32) -> Int {
  proved require front >= 0

  front - max_size
}

// Only stations that were restarted can have the same ticket.
pub fn goes_before(a: Turn, b: Turn) -> Bool {
  (a.position, a.ticket, a.member) < (b.position, b.ticket, b.member)
}

pub inline fn take_first(edit turns: Heap<Turn>) -> Turn {
  proved require is_heap(turns.items(), goes_before) and not turns.is_empty()
  proved require turns.items().count(turn => turn.member == turns.items()[0].member) == 1

  claim result == (old turns).items()[0] and is_heap(turns.items(), goes_before)
  claim every turn in turns.items() {
    turn.member != result.member and (old turns).items().has(turn)
  }

  claim every member: u64 {
    turns.items().count(turn => turn.member == member)
      == if member == result.member {
        0
      } else {
        (old turns).items().count(turn => turn.member == member)
      }
  }

  first = turns.pop(goes_before) else never
  prove turns.items().count(other => other.member == first.member) == 0
  first
}
