// Each of these tests runs on both rotas.

import ./flow_rota { FlowRota }
import ./station_rota { StationRota }

const full = 1500

type AnyRota = stations(StationRota) | flows(FlowRota)

fn AnyRota.join(edit self, member: u64) {
  match edit self {
    :stations(rota) => rota.join(member)
    :flows(rota) => rota.join(member, debt: 0)
  }
}

fn AnyRota.first(self) -> u64? {
  match self {
    :stations(rota) => rota.first()
    :flows(rota) => rota.first()
  }
}

fn AnyRota.end_turn(edit self, bytes: u32, has_more: Bool) {
  match edit self {
    :stations(rota) => rota.end_turn(bytes, has_more)
    :flows(rota) => rota.end_turn(bytes, has_more)
  }
}

fn rota_of(members: [u64]) -> AnyRota {
  var rota = each(AnyRota.stations(StationRota.new(full)), AnyRota.flows(FlowRota.new(full)))
  for member in members { rota.join(member) }
  rota
}

// Serves members that always have more, each with its own size of packet, and returns their totals.
fn serve(edit rota: AnyRota, sizes: [u32], turns: Int) -> List<Int> {
  var totals = List.filled(sizes.size, 0)
  for _ in 0..turns {
    member = Int(rota.first() else panic("somebody is waiting"))
    totals[member] += sizes[member]
    rota.end_turn(sizes[member], has_more: true)
  }

  totals
}

test "members take their first turns in the order that they joined" {
  var rota = rota_of([7, 3, 5])
  for member in [7, 3, 5] {
    expect rota.first() == u64(member)
    rota.end_turn(full, has_more: false)
  }

  expect rota.first() is none
}

test "shares are of bytes and not of packets" {
  var rota = rota_of([0, 1])
  expect serve(edit rota, [full, 100], 160) == [15_000, 15_000]
}

test "a light member goes first every time, however many are busy" {
  var rota = rota_of(List.filled_by(30, i => u64(i)))
  sizes = List.filled(30, u32(full))
  _ = serve(edit rota, sizes, 90)
  for _ in 0..200 {
    _ = serve(edit rota, sizes, 3)
    rota.join(99)
    expect rota.first() == 99
    rota.end_turn(100, has_more: false)
  }
}

test "resting between packets earns no more than waiting" {
  var rota = rota_of([0]), turns = [0, 0], member: u64 = 1
  for _ in 0..1000 {
    if member == 1 { rota.join(1) }
    member = rota.first() else panic("somebody is waiting")
    turns[Int(member)] += 1
    rota.end_turn(full, has_more: member == 0)
  }

  expect turns == [500, 500]
}

test "a long rest saves up only a head start" {
  var rota = rota_of([0])
  _ = serve(edit rota, [full], 1000)
  rota.join(1)
  expect serve(edit rota, [full, full], 102) == [50 * full, 52 * full]
}
