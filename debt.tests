import ./excuses { Excuses, Visit }

const full = 1500

// A room's debt, with the excuses that say who takes it over.
type Ledger { debt: Debt, excuses: Excuses }

fn Ledger.new() -> Ledger { Ledger { debt: Debt.new(full), excuses: Excuses.new(full) } }

// A flow is sent one packet from behind the front. Returns the debt that it took over.
fn Ledger.serve(edit self, flow: Int, size: u32) -> Int {
  var visit = @excuses.begin(u64(flow), size)
  owed = @debt.take_over(visit)
  @excuses.count_turn(edit visit, size)
  @excuses.end(u64(flow), visit)
  @debt.leave(visit, past_start: owed + size)
  owed
}

// An upload is sent a full packet, and moves the front.
fn Ledger.upload(edit self, progress: Int = full) {
  var visit = Visit.new()
  @excuses.count_turn(edit visit, full)
  @debt.pay_off(progress)
}

test "each flow takes over what those before it were sent, up to two full packets" {
  var ledger = Ledger.new()
  expect [1, 2, 3, 4, 5].map(flow => ledger.serve(flow, 1200)) == [0, 1200, 2400, 3000, 3000]
}

test "a debt is paid off as the front moves" {
  (progress, owed) = each((0, 1500), (1000, 500), (1501, 0))
  var ledger = Ledger.new()
  _ = ledger.serve(1, full)
  ledger.upload(progress)
  expect ledger.serve(2, full) == owed
}

test "a flow is only excused if its last visit and its first packet are small" {
  (last, first, owed) = each((500, 500, 0), (501, 100, 2001), (100, 501, 1600))
  var ledger = Ledger.new()
  _ = ledger.serve(1, u32(last))
  _ = ledger.serve(2, full)
  expect ledger.serve(1, u32(first)) == owed
}

test "an excused flow leaves the debt for the next, however often it comes back" {
  var ledger = Ledger.new()
  _ = ledger.serve(1, 100)
  _ = ledger.serve(2, full)
  for _ in 0..100 { expect ledger.serve(1, 100) == 0 }
  expect ledger.serve(3, full) == 1600
}

test "excused flows that follow each other owe for it, unless an upload is sent in between" {
  var ledger = Ledger.new()
  for flow in 0..2 { _ = ledger.serve(flow, 100) }
  ledger.upload()
  for turn in 0..13 { expect ledger.serve(turn % 2, 100) == 0 }

  is_interrupted = each(false, true)
  if is_interrupted { ledger.upload() }
  expect ledger.serve(1, 100) == if is_interrupted { 0 } else { 1300 }
}

test "a small flow is remembered for at least 64 more" {
  var ledger = Ledger.new()
  for flow in 1..1000 {
    _ = ledger.serve(flow, 100)
    if flow % 64 == 1 { expect (ledger.serve(0, 100) == 0) == (flow > 1) }
  }
}
