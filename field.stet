// Arithmetic on bytes as the field GF(256), modulo x^8 + x^4 + x^3 + x^2 + 1. Adding and
// subtracting are both `^`.

part spec/field, proofs/field

// There are 255 bytes other than 0, and each is a power of 2, so exponents repeat with this period.
pub const period = 255

// The number of bytes that `weighted_sum` works on at once.
pub const lane_count = 32

pub type Lanes = [u8; lane_count]

// A factor's products with each low half of a byte, and with each high half.
type HalfProducts { low: [u8; 16], high: [u8; 16] }

const powers: [u8; period] = power_table()
const logs: [u8; 256] = log_table()
const half_products: [HalfProducts; 256] = half_product_table()

// Returns 2 to the given power.
pub fn power(exponent: Size) -> u8 {
  claim result == two_to(exponent)

  powers[exponent % period]
}

// Returns the power of 2 that gives this byte. No power gives 0, and for that it returns 0, so that
// a sum of logarithms leaves out a factor of 0.
pub fn log(byte: u8) -> u8 {
  claim result == log_of(byte)

  logs[byte]
}

// Multiplies each row by its weight, and adds up the results lane by lane.
pub simd fn weighted_sum(rows: [Lanes], weights: [u8]) -> Lanes {
  require rows.size == weights.size

  claim every lane in 0..lane_count {
    result[lane] == dot(weights, lane_of(rows, lane), weights.size)
  }

  var sum = [u8(0); lane_count]
  for at, weight in weights {
    invariant every lane in 0..lane_count { sum[lane] == dot(weights, lane_of(rows, lane), at) }

    prove every byte: u8 { by_halves(weight, byte) == times(weight, byte) } by {
      halves_multiply(weight, byte)
    }

    // Tables of 16 bytes are read by vector shuffles.
    HalfProducts { low, high } = half_products[weight]
    row = rows[at]
    for lane in 0..lane_count { sum[lane] ^= low[row[lane] & 15] ^ high[row[lane] >> 4] }
  }

  sum
}

fn doubled(byte: u8) -> u8 {
  (byte <<% 1) ^ (if byte >= 0x80 { 0x1d } else { 0 })
}

fn product(a: u8, b: u8) -> u8 {
  if a == 0 or b == 0 { 0 } else { power(Int(log(a)) + Int(log(b))) }
}

fn power_table() -> [u8; period] {
  var entries = [u8(1); period]
  for exponent in 1..period { entries[exponent] = doubled(entries[exponent - 1]) }
  entries
}

fn log_table() -> [u8; 256] {
  var entries = [u8(0); 256]
  for exponent, byte in powers { entries[byte] = u8(exponent) }
  entries
}

fn half_product_table() -> [HalfProducts; 256] {
  var entries = [HalfProducts { low: [0; 16], high: [0; 16] }; 256]
  for factor in 0..256 {
    for half in 0..16 {
      entries[factor].low[half] = product(u8(factor), u8(half))
      entries[factor].high[half] = product(u8(factor), u8(half * 16))
    }
  }

  entries
}
