// The part of model.tests that checks the order in which members are sent packets. They're either
// the stations on the line, or the flows of one station.

pub const most_members = 5

type Pairs = [[Int; most_members]; most_members]

pub type Turns {
  full: Int,
  packet_counts: [Int; most_members] = [0; most_members],
  // Whether each has ever had a game packet, which may have taken it four full packets ahead.
  has_played: [Bool; most_members] = [false; most_members],
  // Whether each has been cleared while another was waiting, and so had a second head start.
  has_restarted: [Bool; most_members] = [false; most_members],
  // `beyond[a][b]` is the most that a has been sent beyond b, over any time up to now in which b
  // has always had packets waiting.
  beyond: Pairs = [[0; most_members]; most_members],
  // `saved[a][b]` is what b has been sent beyond a since b last had no packets. It starts two full
  // packets short, or six if a has played, and stops at one.
  saved: Pairs = [[0; most_members]; most_members],
}

pub fn Turns.new(full: Int) -> Turns { Turns { full } }

pub fn Turns.add(edit self, member: Int, is_game: Bool = false) {
  if is_game { @has_played[member] = true }
  if @packet_counts[member] == 0 {
    for other in 0..most_members {
      (@beyond[other][member], @saved[other][member]) = (0, -@most_ahead(other))
    }
  }

  @packet_counts[member] += 1
}

// A member that takes over another's place may be as far ahead as any can be.
pub fn Turns.forfeit_savings(edit self, member: Int) {
  @saved[member] = [-@most_ahead(member); most_members]
}

pub fn Turns.remove(edit self, member: Int) { @packet_counts[member] -= 1 }

// A member that's cleared while nobody is waiting is like a new one.
pub fn Turns.restart(edit self, member: Int) {
  @has_restarted[member] = @packet_counts.any(count => count > 0)
  if not @has_restarted[member] { @has_played[member] = false }
}

fn Turns.most_beyond(self, member: Int, other: Int) -> Int {
  if @has_restarted[member] and (@has_played[member] or @has_played[other]) { return 12 * @full }
  @most_ahead(member) + @most_ahead(other)
}

fn Turns.most_ahead(self, member: Int) -> Int {
  (if @has_played[member] { 6 } else { 2 }) * @full
}

// `games_next` lists the members whose next packet was a game packet when this one was chosen.
pub fn Turns.check_sent(edit self, sender: Int, size: Int, games_next: [Int] = []) {
  for other in 0..most_members {
    if other == sender { continue }
    is_waiting = @packet_counts[other] > 0

    // Shares are even.
    @beyond[other][sender] = max(@beyond[other][sender] - size, 0)
    @beyond[sender][other] = if is_waiting { @beyond[sender][other] + size } else { 0 }
    expect @beyond[sender][other] <= @most_beyond(sender, other)

    // One that has used less than the sender would have gone first. A game counts as four full
    // packets less.
    edge =
      games_next.count(member => member == other) - games_next.count(member => member == sender)
    expect not is_waiting or @saved[other][sender] + edge * 4 * @full <= 0
    @saved[other][sender] = min(@saved[other][sender] + size, @full)
    @saved[sender][other] -= size
  }
}
