const full = 1500

fn rota_of(members: [u64]) -> StationRota {
  var rota = StationRota.new(full)
  for member in members { rota.join(member) }
  rota
}

test "a member that joins again while it's waiting keeps its place, and has just one turn" {
  var rota = rota_of([7, 3, 7, 5])
  for member in [7, 3, 5] {
    expect rota.first() == u64(member)
    rota.end_turn(full, has_more: false)
  }

  expect rota.first() is none
}

// Serves member 0 with a lead for as long as it's first, and returns how many turns it had.
fn use_lead(edit rota: StationRota) -> Int {
  var turns = 0
  loop {
    rota.give_lead(0)
    if rota.first() != 0 { return turns }
    rota.end_turn(full, has_more: true)
    turns += 1
  }
}

test "a lead is used up by getting ahead, and is earned back as the others are served" {
  var rota = rota_of([1, 0])
  expect use_lead(edit rota) == 5
  for _ in 0..10 {
    rota.end_turn(full, has_more: true)
    expect use_lead(edit rota) == 1
  }
}

test "turns that are taken with a lead don't fill the line" {
  var rota = rota_of([1])
  for _ in 0..1000 {
    rota.join(0)
    rota.give_lead(0)
    rota.end_turn(1, has_more: false)
  }

  expect rota.line.size == 2 and rota.first() == 1
  rota.end_turn(full, has_more: false)
  expect rota.first() is none
}

test "a member that leaves out of turn has no more turns, and the others keep their order" {
  var rota = rota_of([1, 2, 3, 4])
  rota.give_lead(2)
  rota.end_turn(1, has_more: true)
  if each(false, true) { rota.give_lead(2) }
  for member in [2, 1, 9] { rota.leave(u64(member)) }
  for member in [3, 4] {
    expect rota.first() == u64(member)
    rota.end_turn(full, has_more: false)
  }

  expect rota.first() is none
}
