// Slow, obvious arithmetic for the tests to compare with. It calls none of the package's code.

// Multiplies two polynomials over the bits, and takes the remainder by x^8 + x^4 + x^3 + x^2 + 1.
pub fn times(a: u8, b: u8) -> u8 {
  var wide: u16 = 0
  for bit in 0..8 {
    if (b >> bit) & 1 == 1 { wide ^= u16(a) << bit }
  }

  for bit in reverse 0..7 {
    if (wide >> (bit + 8)) & 1 == 1 { wide ^= u16(0x11d) << bit }
  }

  u8(wide)
}

// The value of a polynomial whose coefficients are given from the highest power down.
pub fn value_at(coefficients: [u8], point: u8) -> u8 {
  var value: u8 = 0
  for coefficient in coefficients { value = times(value, point) ^ coefficient }
  value
}
