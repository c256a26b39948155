const full = 1500

// Sweeps before it joins, as a room does.
fn FlowRota.open(edit self, flow: Int) {
  @sweep()
  @join(u64(flow), debt: 0)
}

// Serves a full packet to the first flow, which has more, and returns which flow that was.
fn FlowRota.upload(edit self) -> u64 {
  flow = @first() else panic("a flow is waiting")
  @end_turn(full, has_more: true)
  flow
}

test "an endless stream of newcomers with no debts neither fills memory nor starves a busy flow" {
  var rota = FlowRota.new(full), last_served_at = 0
  rota.open(0)
  for newcomer in 1..3000 {
    rota.open(newcomer)
    while rota.first() == 0 {
      _ = rota.upload()
      last_served_at = newcomer
    }

    rota.end_turn(60, has_more: false)
    expect rota.accounts.size <= 70 and newcomer - last_served_at <= 140
  }
}

test "sweeping doesn't cost a light flow its head start" {
  var rota = FlowRota.new(full)
  for flow in 0..3 { rota.open(flow) }
  for newcomer in 100..1000 {
    for _ in 0..7 { expect rota.upload() < 3 }
    for flow in [99, newcomer] {
      rota.open(flow)
      expect rota.first() == u64(flow)
      rota.end_turn(100, has_more: false)
    }
  }
}

test "sweeping doesn't put the last of a waiting crowd behind the first's second turn" {
  var rota = FlowRota.new(full)
  for flow in 0..1000 { rota.open(flow) }
  for flow in 0..1000 { expect rota.upload() == u64(flow) }
}
