// Proves that `^` and `times` obey the laws of a field.

part of field

// The build works these out, so that the proofs can rely on what's in the tables.
const tables_are_inverses: Bool = check_inverses()
const powers_double: Bool = check_doubling()
const halves_add_up: Bool = check_halves()

fn check_inverses() -> Bool {
  logs[0] == 0
    and (every byte in 1..256 { logs[byte] < period and powers[logs[byte]] == byte })
    and every exponent, byte in powers { byte != 0 and logs[byte] == exponent }
}

fn check_doubling() -> Bool {
  powers[0] == 1
    and every exponent, byte in powers { powers[(exponent + 1) % period] == doubled(byte) }
}

fn check_halves() -> Bool {
  every factor in 0..256 {
    every byte in 0..256 { halves_agree(factor, byte) }
  }
}

fn halves_agree(factor: Int, byte: Int) -> Bool {
  require 0 <= factor < 256, 0 <= byte < 256

  by_halves(u8(factor), u8(byte)) == product(u8(factor), u8(byte))
}

fn by_halves(factor: u8, byte: u8) -> u8 {
  half_products[factor].low[byte & 15] ^ half_products[factor].high[byte >> 4]
}

proof fn halves_multiply(factor: u8, byte: u8) {
  claim by_halves(factor, byte) == times(factor, byte)

  prove halves_agree(factor, byte) by { prove halves_add_up }
}

pub proof fn power_of_log(byte: u8) {
  claim two_to(log_of(byte)) == if byte == 0 { 1 } else { byte }

  prove tables_are_inverses and powers_double
}

proof fn log_of_power(exponent: Int) {
  claim two_to(exponent) != 0 and log_of(two_to(exponent)) == exponent.floor_mod(period)
}

pub proof fn powers_repeat(m: Int, n: Int) {
  require m.floor_mod(period) == n.floor_mod(period)

  claim two_to(m) == two_to(n)
}

pub proof fn first_power() { claim two_to(0) == 1 }

proof fn next_power(exponent: Int) {
  claim two_to(exponent + 1) == doubled(two_to(exponent))

  reduced = exponent.floor_mod(period)
  prove (exponent + 1).floor_mod(period) == (reduced + 1) % period
}

pub proof fn exponents_add(m: Int, n: Int) {
  claim times(two_to(m), two_to(n)) == two_to(m + n)

  // `times` adds the logarithms, which are m and n but for whole periods.
  log_of_power(m)
  log_of_power(n)
  powers_repeat(m.floor_mod(period) + n.floor_mod(period), m + n)
}

pub proof fn commutes(a: u8, b: u8) { claim times(a, b) == times(b, a) }

pub proof fn zero_product(a: u8, b: u8) {
  about times(a, b)
  claim (times(a, b) == 0) == (a == 0 or b == 0)
}

pub proof fn times_one(a: u8) { claim times(a, 1) == a and times(1, a) == a }

pub proof fn inverse_cancels(a: u8) {
  require a != 0

  claim times(inverse(a), a) == 1
}

pub proof fn associates(a: u8, b: u8, c: u8) {
  claim times(times(a, b), c) == times(a, times(b, c))

  power_of_log(a)
  power_of_log(c)
  exponents_add(log_of(a) + log_of(b), log_of(c))
  exponents_add(log_of(a), log_of(b) + log_of(c))
  unfold times(a, b)
  unfold times(b, c)
}

pub proof fn inverse_of_power(exponent: Int) {
  claim inverse(two_to(exponent)) == two_to(-exponent)

  log_of_power(exponent)
}

pub proof fn exponents_subtract(m: Int, n: Int, quotient: u8) {
  require two_to(m) == times(two_to(n), quotient)

  claim quotient == two_to(m - n)

  associates(two_to(-n), two_to(n), quotient)
  exponents_add(-n, n)
  exponents_add(-n, m)
  first_power()
  times_one(quotient)
}

pub proof fn distributes(a: u8, b: u8, c: u8) {
  claim times(a, b ^ c) == times(a, b) ^ times(a, c)
  claim times(b ^ c, a) == times(b, a) ^ times(c, a)

  power_of_log(a)
  power_distributes(log_of(a), b, c)
}

// Multiplying by a power of 2 is doubling again and again, and doubling distributes.
proof fn power_distributes(exponent: Int, b: u8, c: u8) {
  require exponent >= 0
  decreases exponent

  claim times(two_to(exponent), b ^ c) == times(two_to(exponent), b) ^ times(two_to(exponent), c)

  if exponent > 0 {
    power_distributes(exponent - 1, b, c)
    next_power_doubles(exponent - 1, b)
    next_power_doubles(exponent - 1, c)
    next_power_doubles(exponent - 1, b ^ c)
    doubling_distributes(times(two_to(exponent - 1), b), times(two_to(exponent - 1), c))
  }
}

proof fn next_power_doubles(exponent: Int, byte: u8) {
  claim times(two_to(exponent + 1), byte) == doubled(times(two_to(exponent), byte))

  power_of_log(byte)
  exponents_add(exponent + 1, log_of(byte))
  next_power(exponent + log_of(byte))
}

proof fn doubling_distributes(a: u8, b: u8) { claim doubled(a ^ b) == doubled(a) ^ doubled(b) }
