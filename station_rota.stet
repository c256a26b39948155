// Decides which station's turn it is on the line, as turn.stet describes. Its members are stations,
// which differ from flows in two ways.
//
// One whose next packet is a game packet is given a lead for that turn, which ranks it four full
// packets further back. Its position still moves on by what it's served, so it uses the lead up by
// getting past the front, and earns it back as the front catches up.
//
// And one that's cleared leaves out of turn, and is then restarted.

import ./turn { Turn, fresh_position, goes_before, take_first }
import ./units { add_bytes }

// How far a lead goes, in full packets.
const lead_packets = 4

// The tickets that are given out count from 0, so this one goes before them all.
const winning_ticket = -1

type Account {
  position: Int,
  is_waiting: Bool,
  has_lead: Bool = false,
  // Whether it has been restarted, and has yet to join again.
  is_restarted: Bool = false,
}

pub type StationRota {
  pub readonly max_size: u32,
  pub readonly front: Int = 0,
  // No member's position is past this.
  pub readonly furthest: Int,
  line: Heap<Turn> = Heap(),
  // Each member with a lead has a second turn here.
  leaders: Heap<Turn> = Heap(),
  // Those who were served as leaders, and whose old turn is still in the line. A heap can only give
  // up its first, so that turn is replaced when it gets there.
  outdated: Set<u64> = Set(),
  accounts: Map<u64, Account> = Map(),
  tickets_given: Int = 0,
}
  claim is_line_of(@line, @accounts, @outdated)
  claim @line.peek() is none or not @outdated.has(@line.items()[0].member)
  claim is_heap(@leaders.items(), goes_before)
  claim every turn in @leaders.items() {
    @accounts.get(turn.member) is some(account)
      and account.position == turn.position
      and account.is_waiting
      and account.has_lead
  }
  claim every member: u64 {
    @leaders.items().count(turn => turn.member == member) == if @has_lead(member) { 1 } else { 0 }
  }
  claim @front >= 0
  claim @front - @max_size <= @furthest <= @front + 5 * @max_size
  claim every _, account in @accounts { account.position <= @furthest }

  // No waiting member is ever left more than a head start behind.
  claim every _, account in @accounts {
    not account.is_waiting or account.position >= @front - @max_size
  }

// The line has one turn for each member that's waiting or outdated. It's at that member's position,
// or before it if it's outdated.
spec fn is_line_of(line: Heap<Turn>, accounts: Map<u64, Account>, outdated: Set<u64>) -> Bool {
  is_heap(line.items(), goes_before)
    and every turn in line.items() {
      accounts.get(turn.member) is some(account)
        and turn.position <= account.position
        and (outdated.has(turn.member)
          or (account.is_waiting and turn.position == account.position))
    }
    and every member: u64 {
      spec is_waiting = accounts.get(member) is some(account) and account.is_waiting
      line.items().count(turn => turn.member == member)
        == if is_waiting or outdated.has(member) { 1 } else { 0 }
    }
}

pub spec fn StationRota.is_waiting(self, member: u64) -> Bool {
  @accounts.get(member) is some(account) and account.is_waiting
}

pub spec fn StationRota.has_lead(self, member: u64) -> Bool {
  @accounts.get(member) is some(account) and account.has_lead
}

pub spec fn StationRota.has_two_leads(self) -> Bool { @leaders.size > 1 }

// A member's position, or the one that it would get if it joined now.
pub spec fn StationRota.position(self, member: u64) -> Int {
  fresh = @front - @max_size
  account = @accounts.get(member) else return fresh
  if account.is_waiting { account.position } else { max(account.position, fresh) }
}

// Where a member counts as being when turns are given out.
pub spec fn StationRota.rank(self, member: u64) -> Int {
  @position(member) - if @has_lead(member) { 4 * @max_size } else { 0 }
}

// Says that a member is more than a full packet past the front, which takes a lead.
pub spec fn StationRota.is_ahead(self, member: u64) -> Bool {
  @position(member) > @front + @max_size
}

// `max_size` is the most bytes that one turn can be for.
pub fn StationRota.new(max_size: u32) -> StationRota {
  claim result.max_size == max_size
  claim every member: u64 {
    not (result.is_waiting(member) or result.has_lead(member) or result.is_ahead(member))
  }

  StationRota { max_size, furthest: -Int(max_size) }
}

// Returns whose turn it is, or none if nobody is waiting.
pub fn StationRota.first(self) -> u64? {
  claim if result is some(member) { @is_waiting(member) }
  claim if result is some(member) {
    every other: u64 { not @is_waiting(other) or @rank(member) <= @rank(other) }
  }

  claim if result is none {
    every member: u64 { not @is_waiting(member) }
  }

  if @is_leader_first() { @leaders.peek()?.member } else { @line.peek()?.member }
}

// Returns the lowest rank of any member with a lead.
fn StationRota.best_lead(self) -> Int? {
  leader = try @leaders.peek()
  leader.position - lead_packets * Int(@max_size)
}

// A lead wins a tie.
fn StationRota.is_leader_first(self) -> Bool {
  rank = @best_lead() else return false
  rank <= (@line.peek()?.position else never)
}

// Returns where the front will be once the first member's turn has ended. It moves up to the lowest
// position that's waiting, as far as the leads allow, and never moves back.
fn StationRota.front_after(self, bytes: u32, has_more: Bool) -> Int {
  proved require not @line.is_empty()

  claim result >= @front
  claim every _, account in @accounts {
    not account.is_waiting or result <= max(@front, account.position)
  }

  claim @first() is some(member)
    and if @has_lead(member) {
      @position(member) <= result + 4 * @max_size or result >= @front + bytes
    } else {
      @position(member) <= result
    }

  claim @leaders.size > 1 or result >= min(@line.items()[0].position, @front + bytes)
  claim @leaders.size <= 1
    or every turn in @leaders.items() { result <= max(@front, turn.position - 4 * @max_size) }

  lowest = @line.peek()?.position else never
  max(@front, min(lowest, @limit_on_front(bytes, has_more) else lowest))
}

// A front that caught up with a marked upload would give it a whole new lead over each station that
// came back from a rest. So several leaders hold the front at their rank, and a lone one that stays
// busy keeps its distance. One that's served its last packet holds nothing back, which is how a
// game on a quiet line keeps its whole lead.
fn StationRota.limit_on_front(self, bytes: u32, has_more: Bool) -> Int? {
  if @leaders.size > 1 { return @best_lead() }
  if has_more and @is_leader_first() { add_bytes(@front, bytes) } else { none }
}

// Puts a member in the line, unless it's there already.
pub fn StationRota.join(edit self, member: u64) {
  claim @max_size == old @max_size
  claim every other: u64 {
    @is_waiting(other) == (other == member or (old self).is_waiting(other))
  }

  claim every other: u64 { @position(other) == (old self).position(other) }
  claim every other: u64 { @has_lead(other) == (old self).has_lead(other) }
  claim @front == old @front and @furthest == old @furthest

  fresh = fresh_position(@front, @max_size)
  edit account = @accounts.get_or_insert(member, Account { position: fresh, is_waiting: false })
  if account.is_waiting { return }

  // A new member would go before all those that are past the fresh position. So one whose floor
  // kept it from starting there at least goes before those that it ties with.
  is_held_back = account.is_restarted and account.position > fresh
  ticket = if is_held_back { winning_ticket } else { @tickets_given }
  account = Account { position: max(account.position, fresh), is_waiting: true }

  // An outdated turn stands in for a new one.
  if not @outdated.is_empty() and @outdated.has(member) { return }

  @line.push(Turn { position: account.position, ticket, member }, goes_before)
  @tickets_given += 1
}

// Gives a waiting member a lead until its next turn ends, unless it has one already.
pub fn StationRota.give_lead(edit self, member: u64) {
  proved require @is_waiting(member)

  claim @max_size == old @max_size and @front == old @front and @furthest == old @furthest
  claim every other: u64 {
    @has_lead(other) == (other == member or (old self).has_lead(other))
  }

  claim every other: u64 { @is_waiting(other) == (old self).is_waiting(other) }
  claim every other: u64 { @position(other) == (old self).position(other) }

  edit account = @accounts[member]
  if account.has_lead { return }

  account.has_lead = true
  @leaders.push(Turn { position: account.position, ticket: @tickets_given, member }, goes_before)
  @tickets_given += 1
}

// Ends the first member's turn, in which it was served `bytes`. It rests unless it `has_more`.
pub fn StationRota.end_turn(edit self, bytes: u32, has_more: Bool) {
  require not @line.is_empty(), bytes <= @max_size

  claim @max_size == old @max_size and @front >= old @front
  claim every member: u64 {
    @is_waiting(member)
      == if (old self).first() == member { has_more } else { (old self).is_waiting(member) }
  }

  claim every member: u64 {
    @has_lead(member) == ((old self).has_lead(member) and (old self).first() != member)
  }

  claim every member: u64 {
    not @is_ahead(member) or (old self).is_ahead(member) or (old self).has_lead(member)
  }

  // A lead is only used by getting ahead of another member that's waiting.
  claim every member: u64 {
    not @is_ahead(member)
      or (old self).is_ahead(member)
      or any other: u64 { other != member and (old self).is_waiting(other) }
  }

  claim every member: u64 {
    spec moved = @position(member) - (old self).position(member)
    if (old self).first() == member {
      moved == bytes
    } else if @is_waiting(member) {
      moved == 0
    } else {
      moved >= 0
    }
  }

  // A rest moves a member on, but only to a head start behind those that are waiting.
  claim every member: u64 {
    every busy: u64 {
      @position(member) == (old self).position(member)
        or (old self).first() == member
        or not (old self).is_waiting(busy)
        or @position(member) <= (old self).position(busy) - @max_size
    }
  }

  // Where two have leads, that counts their leads too.
  claim if (old self).has_two_leads() {
    every member: u64 {
      every leader: u64 {
        (old self).is_waiting(member)
          or not (old self).has_lead(leader)
          or @position(member)
            <= max((old self).position(member), (old self).rank(leader) - @max_size)
      }
    }
  }

  is_leader = @is_leader_first()
  @front = @front_after(bytes, has_more)
  turn = if is_leader { take_first(edit @leaders) } else { take_first(edit @line) }
  position = add_bytes(turn.position, bytes)
  @accounts[turn.member] = Account { position, is_waiting: has_more }
  @furthest = max(@furthest, position)
  if is_leader {
    @outdated.add(turn.member)
  } else if has_more {
    @line.push(Turn { position, ticket: @tickets_given, member: turn.member }, goes_before)
    @tickets_given += 1
  }

  if not @outdated.is_empty() { update_first(edit @line, @accounts, edit @outdated) }
}

// Takes a member out of the line, out of turn. It keeps its position, and loses any lead.
pub fn StationRota.leave(edit self, member: u64) {
  claim @max_size == old @max_size and @front == old @front and @furthest == old @furthest
  claim every other: u64 {
    @is_waiting(other) == (other != member and (old self).is_waiting(other))
      and @has_lead(other) == (other != member and (old self).has_lead(other))
  }

  claim not @outdated.has(member)
  claim every other: u64 { @position(other) == (old self).position(other) }

  edit account = @accounts.get(member) else return
  account = Account { position: account.position, is_waiting: false }
  remove_turn(edit @line, member)
  remove_turn(edit @leaders, member)
  @outdated.swap_remove(member)
  update_first(edit @line, @accounts, edit @outdated)
}

// Puts a resting member back to where a new one would start, or to `floor` if that's further on.
pub fn StationRota.restart(edit self, member: u64, floor: Int) {
  proved require not @is_waiting(member) and floor <= @position(member)

  claim @max_size == old @max_size and @front == old @front
  claim every other: u64 {
    @is_waiting(other) == (old self).is_waiting(other)
      and @has_lead(other) == (old self).has_lead(other)
      and @position(other)
        == if other == member { max(floor, @front - @max_size) } else { (old self).position(other) }
  }

  // It may still have an outdated turn, from further on.
  @leave(member)
  fresh = fresh_position(@front, @max_size)
  if edit @accounts.get(member) is some(account) {
    account = Account { position: max(floor, fresh), is_waiting: false, is_restarted: true }
  }

  var furthest = fresh
  for _, account in @accounts { furthest = max(furthest, account.position) }
  @furthest = furthest
}

fn remove_turn(edit turns: Heap<Turn>, member: u64) {
  claim is_heap(turns.items(), goes_before)
  claim every turn in turns.items() { turn.member != member and (old turns).items().has(turn) }
  claim every other: u64 {
    turns.items().count(turn => turn.member == other)
      == if other == member { 0 } else { (old turns).items().count(turn => turn.member == other) }
  }

  turns.retain(turn => turn.member != member, goes_before)
}

// Replaces outdated turns until the first in the line is the lowest that's waiting.
fn update_first(edit line: Heap<Turn>, accounts: Map<u64, Account>, edit outdated: Set<u64>) {
  proved require is_line_of(line, accounts, outdated)

  claim is_line_of(line, accounts, outdated)
  claim line.peek() is none or not outdated.has(line.items()[0].member)
  claim every member in outdated { (old outdated).has(member) }

  while line.peek() is some(first) and outdated.has(first.member) {
    invariant is_line_of(line, accounts, outdated)
    invariant every member in outdated { (old outdated).has(member) }
    decreases outdated.size

    turn = take_first(edit line)
    outdated.swap_remove(turn.member)
    account = accounts[turn.member]
    if account.is_waiting {
      line.push(Turn { ..turn, position: account.position }, goes_before)
    }
  }
}
