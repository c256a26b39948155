// Judges a packet each millisecond, and returns the milliseconds at which one was dropped.
fn drops(
  edit codel: Codel,
  from: Int,
  to: Int,
  waited: Int,
  has_backlog: Bool = true,
) -> List<Int> {
  var times = List<Int>()
  for ms in from..to {
    if codel.should_drop(waited, has_backlog, ms * 1000) { times.push(ms) }
  }

  times
}

test "a queue that stays long loses a packet after 100 ms, and then more and more often" {
  var codel = Codel.new()
  expect drops(edit codel, 0, 430, waited: 5000) == [100, 200, 271, 329, 379, 424]
}

test "a short wait or a small backlog never loses a packet" {
  var codel = Codel.new()
  expect drops(edit codel, 0, 1000, waited: 4999) == []
  expect drops(edit codel, 1000, 2000, waited: 900_000, has_backlog: false) == []
}

test "one short wait gives the queue another 100 ms" {
  var codel = Codel.new()
  expect drops(edit codel, 0, 99, waited: 50_000) == []
  expect drops(edit codel, 99, 100, waited: 0) == []
  expect drops(edit codel, 100, 201, waited: 50_000) == [200]
}

test "a queue that's soon long again resumes its pace of drops, and one that's late doesn't" {
  (start, gap) = each((500, 50), (5000, 100))
  var codel = Codel.new()
  expect drops(edit codel, 0, 400, waited: 5000).size == 5
  _ = drops(edit codel, 400, start, waited: 0)
  expect drops(edit codel, start, start + 300, waited: 5000)[..2]
    == [start + 100, start + 100 + gap]
}

test "a queue is soon long again if its next drop is within 1.6 seconds of its last" {
  // The last drop of the first run is due just after 5,378 ms.
  (start, gap) = each((6878, 50), (6879, 100))
  var codel = Codel.new()
  expect drops(edit codel, 5000, 5400, waited: 5000).size == 5
  _ = drops(edit codel, 5400, start, waited: 0)
  expect drops(edit codel, start, start + 300, waited: 5000)[..2]
    == [start + 100, start + 100 + gap]
}

test "a relapse that took one drop to end starts the next slowly" {
  var codel = Codel.new()
  _ = drops(edit codel, 0, 400, waited: 5000)
  _ = drops(edit codel, 400, 500, waited: 0)
  expect drops(edit codel, 500, 610, waited: 5000) == [600]
  _ = drops(edit codel, 610, 700, waited: 0)
  expect drops(edit codel, 700, 910, waited: 5000) == [800, 900]
}
