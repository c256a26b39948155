// The units that the whole library counts in. Their ranges keep its arithmetic within 64 bits.

// A reading of the caller's monotonic clock, in microseconds.
pub type Micros = Int where 0 <= it <= 1 << 62

pub const highest_rate = 1_000_000_000_000

pub type BitsPerSecond = Int where 1 <= it <= highest_rate

// A rate times a time is a number of millionths of a bit, so counting in those needs no rounding.
pub const microbits_per_byte = 8_000_000

// Adds to a running total, which would take 2,000 years to overflow at a gigabit per second.
pub fn add_bytes(total: Int, bytes: Size) -> Int {
  total.checked_add(bytes) else panic("fewer than 2^63 bytes have passed")
}
