const byte_per_microsecond = 8_000_000

fn emptied(rate: BitsPerSecond) -> Pacer {
  var pacer = Pacer.new(rate, 3000)
  pacer.spend(3000)
  pacer
}

test "a burst may leave at once, and the next packet waits for its own bytes" {
  var pacer = Pacer.new(byte_per_microsecond, 3000)
  expect pacer.ready_at(3000) == 0
  pacer.spend(2900)
  expect pacer.ready_at(100) == 0 and pacer.ready_at(1500) == 1400
}

test "a long silence earns one burst and no more" (rate: BitsPerSecond) {
  var pacer = emptied(rate)
  pacer.advance(1 << 62)
  pacer.spend(3000)
  expect pacer.ready_at(1) > 1 << 62
}

test "a new rate applies only to the time after it's set" {
  var pacer = emptied(byte_per_microsecond)
  pacer.advance(1000)
  pacer.set_rate(byte_per_microsecond / 10)
  expect pacer.ready_at(1500) == 1000 + 5000
}

test "a clock that steps back doesn't earn the same time twice" {
  var pacer = emptied(byte_per_microsecond)
  for now in [1000, 0, 1000] { pacer.advance(now) }
  expect pacer.ready_at(1500) == 1500
}

test "frequent calls lose no fractions of a byte" {
  var pacer = emptied(8000)
  for now in 0..=1000 { pacer.advance(now) }
  expect pacer.ready_at(1) == 1000
}

test "a packet is ready at the time that was given, and no sooner" (rate: BitsPerSecond) {
  var pacer = emptied(rate)
  time = pacer.ready_at(1500)
  pacer.advance(time - 1)
  expect pacer.ready_at(1500) == time
  pacer.advance(time)
  expect pacer.ready_at(1500) == time
  pacer.spend(1500)
}
