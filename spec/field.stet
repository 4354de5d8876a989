// The field's arithmetic, as the claims describe it.

part of field

pub spec fn times(a: u8, b: u8) -> u8 {
  opaque
  if a == 0 or b == 0 { 0 } else { two_to(log_of(a) + log_of(b)) }
}

pub spec fn inverse(byte: u8) -> u8 { two_to(-log_of(byte)) }

// The exponent may be negative.
pub spec fn two_to(exponent: Int) -> u8 {
  opaque
  powers[exponent.floor_mod(period)]
}

pub spec fn log_of(byte: u8) -> Int {
  opaque

  claim 0 <= result <= period

  logs[byte]
}

// Multiplies the first `count` items of one list by those of the other, and adds up the results.
pub spec fn dot(a: [u8], b: [u8], count: Int) -> u8 {
  require count <= a.size, count <= b.size

  if count <= 0 { 0 } else { dot(a, b, count - 1) ^ times(a[count - 1], b[count - 1]) }
}

pub spec fn lane_of(rows: [Lanes], lane: Int) -> [u8] {
  require 0 <= lane < lane_count

  rows.map(row => row[lane])
}
