// Decides whose turn it is, so that all who keep waiting are served the same number of bytes. The
// line has a rota of stations, and each station has a rota of flows.
//
// This is start-time fair queueing. Each member has a position, which moves on by the bytes that
// it's served, and the lowest position goes next. The front is the highest position that has had a
// turn. A member that comes back from a rest starts up to one full packet behind the front, so one
// that uses less than its share goes before all those that keep the line busy.

import ./units { add_bytes }

// A member's place in the line. The ticket breaks ties, in the order of arrival.
type Turn { position: Int, ticket: Int, member: u64 }

type Account { position: Int, is_waiting: Bool }

pub type Rota {
  pub readonly max_size: u32,
  front: Int = 0,
  line: Heap<Turn> = Heap(),
  // A resting member keeps its position, or it could get a new head start with every packet.
  accounts: Map<u64, Account> = Map(),
  tickets_given: Int = 0,
  front_at_last_sweep: Int = 0,
}
  claim is_heap(@line.items(), goes_before)
  // The line has one turn for each waiting member, at that member's position.
  claim every turn in @line.items() {
    @accounts.get(turn.member) == Account { position: turn.position, is_waiting: true }
  }
  claim every member: u64 {
    @line.items().count(turn => turn.member == member) == if @is_waiting(member) { 1 } else { 0 }
  }
  claim 0 <= @front_at_last_sweep <= @front
  claim every _, account in @accounts { account.position <= @front + @max_size }

pub spec fn Rota.is_waiting(self, member: u64) -> Bool {
  @accounts.get(member) is some(account) and account.is_waiting
}

// This many resting members are always remembered, so that a quiet rota is seldom swept.
const spare_accounts = 64

// A member's position, or the one that it would get if it joined now.
pub spec fn Rota.position(self, member: u64) -> Int {
  head_start = @front - @max_size
  account = @accounts.get(member) else return head_start
  if account.is_waiting { account.position } else { max(account.position, head_start) }
}

// No waiting member has been left more than a head start behind. Only a sweep can end this.
pub spec fn Rota.is_level(self) -> Bool {
  every _, account in @accounts {
    not account.is_waiting or account.position >= @front - @max_size
  }
}

fn goes_before(a: Turn, b: Turn) -> Bool {
  a.position < b.position or (a.position == b.position and a.ticket < b.ticket)
}

// `max_size` is the most bytes that one turn can be for.
pub fn Rota.new(max_size: u32) -> Rota {
  claim result.max_size == max_size and result.is_level()
  claim every member: u64 { not result.is_waiting(member) }

  Rota { max_size }
}

// Returns whose turn it is, or none if nobody is waiting.
pub fn Rota.first(self) -> u64? {
  claim if result is some(member) { @is_waiting(member) }
  claim if result is some(member) {
    every other: u64 {
      not @is_waiting(other) or @position(member) <= @position(other)
    }
  }

  claim if result is none {
    every member: u64 { not @is_waiting(member) }
  }

  @line.peek()?.member
}

// Puts a member in the line, unless it's there already.
pub fn Rota.join(edit self, member: u64) {
  claim @max_size == old @max_size
  claim every other: u64 {
    @is_waiting(other) == (other == member or (old self).is_waiting(other))
  }

  claim every other: u64 { @position(other) == (old self).position(other) }
  claim if (old self).is_level() { @is_level() }

  head_start = @front - @max_size
  edit account =
    @accounts.get_or_insert(member, Account { position: head_start, is_waiting: false })
  if account.is_waiting { return }

  account = Account { position: max(account.position, head_start), is_waiting: true }
  @line.push(Turn { position: account.position, ticket: @tickets_given, member }, goes_before)
  @tickets_given += 1
}

// Ends the first member's turn, in which it was served `bytes`. It rests unless it `has_more`.
pub fn Rota.end_turn(edit self, bytes: u32, has_more: Bool) {
  require not @line.is_empty(), bytes <= @max_size

  claim @max_size == old @max_size
  claim every member: u64 {
    @is_waiting(member)
      == if (old self).first() == member { has_more } else { (old self).is_waiting(member) }
  }

  claim if (old self).is_level() { @is_level() }
  claim every member: u64 {
    not @is_waiting(member)
      or @position(member)
        == (old self).position(member) + if (old self).first() == member { bytes } else { 0 }
  }

  claim if (old self).is_level() {
    every member: u64 {
      spec moved = @position(member) - (old self).position(member)
      if (old self).first() == member {
        moved == bytes
      } else if @is_waiting(member) {
        moved == 0
      } else {
        moved >= 0
      }
    }
  }

  // A rest moves a member on, but only to a head start behind those that are waiting.
  claim if (old self).is_level() {
    every member: u64 {
      every busy: u64 {
        @position(member) == (old self).position(member)
          or (old self).first() == member
          or not (old self).is_waiting(busy)
          or @position(member) <= (old self).position(busy) - @max_size
      }
    }
  }

  turn = @line.pop(goes_before) else never
  prove @line.items().count(other => other.member == turn.member) == 0
  prove every other in @line.items() { other.member != turn.member }
  position = add_bytes(turn.position, bytes)
  @front = max(@front, turn.position)
  @accounts[turn.member] = Account { position, is_waiting: has_more }
  if has_more {
    @line.push(Turn { position, ticket: @tickets_given, member: turn.member }, goes_before)
    @tickets_given += 1
  }
}

// Forgets the resting members once they outnumber the waiting ones. A rota whose members never stop
// changing has to call this before each `join`.
pub fn Rota.sweep(edit self) {
  claim @max_size == old @max_size
  claim every member: u64 { @is_waiting(member) == (old self).is_waiting(member) }
  claim every member: u64 {
    not @is_waiting(member) or @position(member) == (old self).position(member)
  }

  if @accounts.size < 2 * @line.size + spare_accounts { return }

  @accounts.retain((_, account) => account.is_waiting)

  // Turns behind the front don't move it, so an endless stream of newcomers would otherwise keep
  // all the rest waiting.
  @front = max(@front, add_bytes(@front_at_last_sweep, @max_size))
  @front_at_last_sweep = @front
}
