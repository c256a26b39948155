const full = 1500

// A flow is sent one packet from behind the front. Returns the debt that it took over.
fn Debt.serve(edit self, flow: Int, size: u32) -> Int {
  var visit = Visit.new()
  owed = @begin(u64(flow), edit visit, size)
  @count_turn(edit visit, size, progress: 0)
  @end(u64(flow), visit, past_start: owed + size)
  owed
}

// An upload is sent a full packet, and moves the front.
fn Debt.upload(edit self, progress: Int = full) {
  var visit = Visit.new()
  @count_turn(edit visit, full, progress)
}

test "each flow takes over what those before it were sent, up to two full packets" {
  var debt = Debt.new(full)
  expect [1, 2, 3, 4, 5].map(flow => debt.serve(flow, 1200)) == [0, 1200, 2400, 3000, 3000]
}

test "a debt is paid off as the front moves" {
  (progress, owed) = each((0, 1500), (1000, 500), (1501, 0))
  var debt = Debt.new(full)
  _ = debt.serve(1, full)
  debt.upload(progress)
  expect debt.serve(2, full) == owed
}

test "a flow is only excused if its last visit and its first packet are small" {
  (last, first, owed) = each((500, 500, 0), (501, 100, 2001), (100, 501, 1600))
  var debt = Debt.new(full)
  _ = debt.serve(1, u32(last))
  _ = debt.serve(2, full)
  expect debt.serve(1, u32(first)) == owed
}

test "an excused flow leaves the debt for the next, however often it comes back" {
  var debt = Debt.new(full)
  _ = debt.serve(1, 100)
  _ = debt.serve(2, full)
  for _ in 0..100 { expect debt.serve(1, 100) == 0 }
  expect debt.serve(3, full) == 1600
}

test "excused flows that follow each other owe for it, unless an upload is sent in between" {
  var debt = Debt.new(full)
  for flow in 0..2 { _ = debt.serve(flow, 100) }
  debt.upload()
  for turn in 0..13 { expect debt.serve(turn % 2, 100) == 0 }

  is_interrupted = each(false, true)
  if is_interrupted { debt.upload() }
  expect debt.serve(1, 100) == if is_interrupted { 0 } else { 1300 }
}

test "a small flow is remembered for at least 64 more, and 128 at most are" {
  var debt = Debt.new(full)
  for flow in 1..1000 {
    _ = debt.serve(flow, 100)
    if flow % 64 == 1 { expect (debt.serve(0, 100) == 0) == (flow > 1) }
    expect debt.small_flows.size + debt.older_small_flows.size <= 128
  }
}
