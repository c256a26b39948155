// Checks the order in which members are sent packets. They're either the stations on the line, or
// the flows of one station.

pub const most_members = 5

type Pairs = [[Int; most_members]; most_members]

pub type Turns {
  full: Int,
  packet_counts: [Int; most_members] = [0; most_members],
  // `lead[a][b]` is the most that a has been sent beyond b, over any time up to now in which b has
  // always had packets waiting.
  lead: Pairs = [[0; most_members]; most_members],
  // `saved[a][b]` is what b has been sent beyond a since b last had no packets. It starts two full
  // packets short, and stops at one.
  saved: Pairs = [[0; most_members]; most_members],
}

pub fn Turns.new(full: Int) -> Turns { Turns { full } }

pub fn Turns.add(edit self, member: Int) {
  if @packet_counts[member] == 0 {
    for other in 0..most_members {
      (@lead[other][member], @saved[other][member]) = (0, -2 * @full)
    }
  }

  @packet_counts[member] += 1
}

pub fn Turns.remove(edit self, member: Int) { @packet_counts[member] -= 1 }

pub fn Turns.check_sent(edit self, sender: Int, size: Int) {
  for other in 0..most_members {
    if other == sender { continue }
    is_waiting = @packet_counts[other] > 0

    // Shares are even.
    @lead[other][sender] = max(@lead[other][sender] - size, 0)
    @lead[sender][other] = if is_waiting { @lead[sender][other] + size } else { 0 }
    expect @lead[sender][other] <= 4 * @full

    // One that has used less than the sender would have gone first.
    expect not is_waiting or @saved[other][sender] <= 0
    @saved[other][sender] = min(@saved[other][sender] + size, @full)
    @saved[sender][other] -= size
  }
}
