// A set of flows that only remembers the latest to be added, so that it stays small.

// At least this many are remembered, and at most twice as many.
const least_remembered = 64

// The older flows are forgotten together, each time that the newer ones fill up.
pub type RecentFlows { newer: Set<u64> = Set(), older: Set<u64> = Set() }

pub fn RecentFlows.new() -> RecentFlows { RecentFlows {} }

pub fn RecentFlows.has(self, flow: u64) -> Bool { @newer.has(flow) or @older.has(flow) }

pub fn RecentFlows.add(edit self, flow: u64) {
  if @newer.size >= least_remembered {
    swap(edit @newer, edit @older)
    @newer.clear()
  }

  @newer.add(flow)
}

pub fn RecentFlows.remove(edit self, flow: u64) {
  @newer.swap_remove(flow)
  @older.swap_remove(flow)
}
