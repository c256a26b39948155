test "the latest 64 flows are remembered, and 128 at most are" {
  var recent = RecentFlows.new()
  for flow in 0..1000 {
    recent.add(u64(flow))
    expect recent.has(u64(max(flow - 63, 0))) and recent.newer.size + recent.older.size <= 128
  }
}

test "a flow that's removed is forgotten, however long ago it was added" {
  var recent = RecentFlows.new()
  for flow in 0..100 { recent.add(u64(flow)) }
  flow = u64(each(0, 99))
  expect recent.has(flow)
  recent.remove(flow)
  expect not recent.has(flow)
}
