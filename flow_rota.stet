// Decides which of a room's flows has the next turn, as turn.stet describes. Flows never stop
// coming and going, so a new one may take over a debt (debt.stet), and finished ones are swept
// away.

import ./turn { Turn, fresh_position, goes_before, take_first }
import ./units { add_bytes }

// This many resting flows are always remembered, so that a quiet rota is seldom swept.
const spare_accounts = 64

type Account { position: Int, is_waiting: Bool }

pub type FlowRota {
  pub readonly max_size: u32,
  pub readonly front: Int = 0,
  // Each waiting flow has one turn here.
  line: Heap<Turn> = Heap(),
  accounts: Map<u64, Account> = Map(),
  tickets_given: Int = 0,
  front_at_last_sweep: Int = 0,
}
  claim is_heap(@line.items(), goes_before)
  claim every turn in @line.items() {
    @is_waiting(turn.member) and @accounts[turn.member].position == turn.position
  }
  claim every flow: u64 {
    @line.items().count(turn => turn.member == flow) == if @is_waiting(flow) { 1 } else { 0 }
  }
  claim 0 <= @front_at_last_sweep <= @front
  claim every _, account in @accounts { account.position <= @front + @max_size }

pub spec fn FlowRota.is_waiting(self, flow: u64) -> Bool {
  @accounts.get(flow) is some(account) and account.is_waiting
}

// A flow's position, or the one that it would get if it joined now with no debt.
pub spec fn FlowRota.position(self, flow: u64) -> Int {
  fresh = @front - @max_size
  account = @accounts.get(flow) else return fresh
  if account.is_waiting { account.position } else { max(account.position, fresh) }
}

// `max_size` is the most bytes that one turn can be for.
pub fn FlowRota.new(max_size: u32) -> FlowRota {
  claim result.max_size == max_size
  claim every flow: u64 { not result.is_waiting(flow) }

  FlowRota { max_size }
}

// Returns whose turn it is, or none if no flow is waiting.
pub fn FlowRota.first(self) -> u64? {
  claim if result is some(flow) {
    @is_waiting(flow) and every other: u64 {
      not @is_waiting(other) or @position(flow) <= @position(other)
    }
  } else {
    every flow: u64 { not @is_waiting(flow) }
  }

  @line.peek()?.member
}

// No flow is ever further than this past where a new one would start.
pub fn most_past_start(max_size: u32) -> Size { 2 * Int(max_size) }

// Returns how far a flow is past where a new one would start.
pub fn FlowRota.past_start(self, flow: u64) -> Size {
  account = @accounts.get(flow) else return 0
  fresh = fresh_position(@front, @max_size)
  max(account.position, fresh) - fresh
}

// Puts a flow in the line, `debt` bytes past where a new one would start, unless it had got
// further.
pub fn FlowRota.join(edit self, flow: u64, debt: Size) {
  proved require not @is_waiting(flow) and debt <= 2 * @max_size

  claim @max_size == old @max_size and @front == old @front
  claim @is_waiting(flow)
    and @position(flow) == max((old self).position(flow), @front - @max_size + debt)
  claim every other: u64 {
    other == flow
      or (@is_waiting(other) == (old self).is_waiting(other)
        and @position(other) == (old self).position(other))
  }

  start = add_bytes(fresh_position(@front, @max_size), debt)
  edit account = @accounts.get_or_insert(flow, Account { position: start, is_waiting: false })
  account = Account { position: max(account.position, start), is_waiting: true }
  @line.push(Turn { position: account.position, ticket: @tickets_given, member: flow }, goes_before)
  @tickets_given += 1
}

// Ends the first flow's turn, in which it was served `bytes`. It rests unless it `has_more`.
pub fn FlowRota.end_turn(edit self, bytes: u32, has_more: Bool) {
  require not @line.is_empty(), bytes <= @max_size

  claim @max_size == old @max_size
  claim (old self).first() is some(flow) and @front == max(old @front, (old self).position(flow))
  claim every flow: u64 {
    @is_waiting(flow)
      == if (old self).first() == flow { has_more } else { (old self).is_waiting(flow) }
  }

  // A rest moves a flow on, but only to a head start behind the front.
  claim every flow: u64 {
    spec served = (old self).position(flow) + if (old self).first() == flow { bytes } else { 0 }
    @position(flow) == if @is_waiting(flow) { served } else { max(served, @front - @max_size) }
  }

  turn = take_first(edit @line)
  @front = max(@front, turn.position)
  position = add_bytes(turn.position, bytes)
  @accounts[turn.member] = Account { position, is_waiting: has_more }
  if has_more {
    @line.push(Turn { position, ticket: @tickets_given, member: turn.member }, goes_before)
    @tickets_given += 1
  }
}

// Forgets the resting flows once they outnumber the waiting ones. Call it before each `join`.
//
// It also moves the front, by a full packet or more from each sweep to the next. Debts hold one run
// of short flows to one share, but many runs at once each get theirs, all from behind the front. An
// upload would wait until every one of them had been sent a full packet, which is 25,000 turns in a
// room that's full of 60-byte flows. This gives it a turn every sweep or two, whatever their sizes.
pub fn FlowRota.sweep(edit self) {
  claim @max_size == old @max_size
  claim every flow: u64 {
    @is_waiting(flow) == (old self).is_waiting(flow)
      and (not @is_waiting(flow) or @position(flow) == (old self).position(flow))
  }

  if @accounts.size < 2 * @line.size + spare_accounts { return }

  @accounts.retain((_, account) => account.is_waiting)
  @front = max(@front, add_bytes(@front_at_last_sweep, @max_size))
  @front_at_last_sweep = @front
}
