const full = 1500

fn rota_of(members: [u64]) -> Rota {
  var rota = Rota.new(full)
  for member in members { rota.join(member) }
  rota
}

// Serves members that always have more, each with its own size of packet, and returns their totals.
fn serve(edit rota: Rota, sizes: [u32], turns: Int) -> List<Int> {
  var totals = List.filled(sizes.size, 0)
  for _ in 0..turns {
    member = Int(rota.first() else panic("somebody is waiting"))
    totals[member] += sizes[member]
    rota.end_turn(sizes[member], has_more: true)
  }

  totals
}

test "members take their first turns in the order that they joined, and once each" {
  var rota = rota_of([7, 3, 7, 5])
  for member in [7, 3, 5] {
    expect rota.first() == u64(member)
    rota.end_turn(full, has_more: false)
  }

  expect rota.first() is none
}

test "shares are of bytes and not of packets" {
  var rota = rota_of([0, 1])
  expect serve(edit rota, [full, 100], 160) == [15_000, 15_000]
}

test "a light member goes first every time, however many are busy" {
  var rota = rota_of(List.filled_by(30, i => u64(i)))
  sizes = List.filled(30, u32(full))
  _ = serve(edit rota, sizes, 90)
  for _ in 0..200 {
    _ = serve(edit rota, sizes, 3)
    rota.join(99)
    expect rota.first() == 99
    rota.end_turn(100, has_more: false)
  }
}

test "resting between packets earns no more than waiting" {
  var rota = rota_of([0]), turns = [0, 0]
  for _ in 0..1000 {
    rota.join(1)
    member = rota.first() else panic("somebody is waiting")
    turns[Int(member)] += 1
    rota.end_turn(full, has_more: member == 0)
  }

  expect turns == [500, 500]
}

test "a long rest saves up only a head start" {
  var rota = rota_of([0])
  _ = serve(edit rota, [full], 1000)
  rota.join(1)
  expect serve(edit rota, [full, full], 102) == [50 * full, 52 * full]
}

test "an endless stream of newcomers neither fills memory nor starves a busy member" {
  var rota = rota_of([0]), last_served_at = 0
  for newcomer in 1..3000 {
    rota.sweep()
    rota.join(u64(newcomer))
    while rota.first() == 0 {
      rota.end_turn(full, has_more: true)
      last_served_at = newcomer
    }

    rota.end_turn(60, has_more: false)
    expect rota.accounts.size <= 70 and newcomer - last_served_at <= 140
  }
}

test "sweeping doesn't cost a light member its lead" {
  var rota = rota_of([0, 1, 2])
  for newcomer in 100..1000 {
    _ = serve(edit rota, [full, full, full], 7)
    for member in [99, newcomer] {
      rota.sweep()
      rota.join(u64(member))
      expect rota.first() == u64(member)
      rota.end_turn(100, has_more: false)
    }
  }
}

test "sweeping doesn't put the last of a waiting crowd behind the first's second turn" {
  var rota = Rota.new(full)
  for member in 0..1000 {
    rota.sweep()
    rota.join(u64(member))
  }

  expect serve(edit rota, List.filled(1000, u32(full)), 1000).all(total => total == full)
}

// Serves member 0 with a lead for as long as it's first, and returns how many turns it had.
fn use_lead(edit rota: Rota) -> Int {
  var turns = 0
  loop {
    rota.give_lead(0)
    if rota.first() != 0 { return turns }
    rota.end_turn(full, has_more: true)
    turns += 1
  }
}

test "a lead is used up by getting ahead, and is earned back as the others are served" {
  var rota = rota_of([1, 0])
  expect use_lead(edit rota) == 5
  for _ in 0..10 {
    rota.end_turn(full, has_more: true)
    expect use_lead(edit rota) == 1
  }
}

test "turns that are taken with a lead don't fill the line" {
  var rota = rota_of([1])
  for _ in 0..1000 {
    rota.join(0)
    rota.give_lead(0)
    rota.end_turn(1, has_more: false)
  }

  expect rota.line.size == 2 and rota.first() == 1
  rota.end_turn(full, has_more: false)
  expect rota.first() is none
}

test "a member that leaves out of turn has no more turns, and the others keep their order" {
  var rota = rota_of([1, 2, 3, 4])
  rota.give_lead(2)
  rota.end_turn(1, has_more: true)
  if each(false, true) { rota.give_lead(2) }
  for member in [2, 1, 9] { rota.leave(u64(member)) }
  for member in [3, 4] {
    expect rota.first() == u64(member)
    rota.end_turn(full, has_more: false)
  }

  expect rota.first() is none
}
