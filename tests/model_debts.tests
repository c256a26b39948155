// The part of model.tests that says which of one room's flows may take over a debt. Those start
// from where another finished, and so aren't light.

import ./model_turns { most_members }

pub type Debts {
  full: Int,
  // Whether each has had a visit, and has only been sent small packets in its latest.
  is_small: [Bool; most_members] = [false; most_members],
  // The flows that have finished since one that isn't small last began.
  finished: Set<Int> = Set(),
  // Whether each began its latest visit as a small one.
  began_small: [Bool; most_members] = [false; most_members],
  // Each visit that then had a larger packet may leave a debt for one more flow.
  more_debts: Int = 0,
  // What each has been sent in its latest visit, with what the small visits before it were.
  in_a_row: [Int; most_members] = [0; most_members],
  // That's left here by each small visit, less what's sent before the next begins.
  left: Int = 0,
}

pub fn Debts.new(full: Int) -> Debts { Debts { full } }

// Says whether a flow that was empty may take over another's place.
pub fn Debts.begin(edit self, flow: Int, size: Int) -> Bool {
  was_small = replace(edit @is_small[flow], true)
  @began_small[flow] = was_small and 3 * size <= @full
  if @began_small[flow] {
    @in_a_row[flow] = replace(edit @left, 0)
    return @in_a_row[flow] + 3 * size > @full
  }

  @in_a_row[flow] = 0
  finished = replace(edit @finished, Set())
  if @more_debts == 0 { return finished.keys().any(other => other != flow) }

  if finished.is_empty() { @more_debts -= 1 }
  true
}

pub fn Debts.count_sent(edit self, flow: Int, size: Int) {
  if 3 * size > @full { @is_small[flow] = false }
  @in_a_row[flow] += size
  @left = max(@left - size, 0)
}

pub fn Debts.end(edit self, flow: Int) {
  @finished.add(flow)
  if @is_small[flow] { @left += @in_a_row[flow] }
  if @began_small[flow] and not @is_small[flow] { @more_debts += 1 }
}
