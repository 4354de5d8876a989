// Polynomials over the field, as their coefficients from the lowest power up. Only proofs use them.

import ../field { associates, commutes, distributes, times }

pub spec fn value_at(p: [u8], x: u8) -> u8 {
  if p.is_empty() { 0 } else { p[0] ^ times(x, value_at(p[1..], x)) }
}

// The polynomial p + factor * q.
pub spec fn plus_multiple(p: [u8], factor: u8, q: [u8]) -> [u8] {
  decreases q.size
  claim result.size == max(p.size, q.size)

  if q.is_empty() { return p }
  [(p.first() else 0) ^ times(factor, q[0])] + plus_multiple(p[min(1, p.size)..], factor, q[1..])
}

pub proof fn values_add(p: [u8], factor: u8, q: [u8], x: u8) {
  decreases q.size

  claim value_at(plus_multiple(p, factor, q), x) == value_at(p, x) ^ times(factor, value_at(q, x))

  if q.is_empty() { return }
  higher = p[min(1, p.size)..]
  values_add(higher, factor, q[1..], x)
  prove plus_multiple(p, factor, q)[1..] == plus_multiple(higher, factor, q[1..])
  lines_add(p.first() else 0, value_at(higher, x), factor, q[0], value_at(q[1..], x), x)
}

// The same for the lines a + bx and c + dx.
proof fn lines_add(a: u8, b: u8, factor: u8, c: u8, d: u8, x: u8) {
  claim (a ^ times(factor, c)) ^ times(x, b ^ times(factor, d))
    == (a ^ times(x, b)) ^ times(factor, c ^ times(x, d))

  distributes(x, b, times(factor, d))
  distributes(factor, c, times(x, d))
  factors_swap(x, factor, d)
}

pub proof fn factors_swap(a: u8, b: u8, c: u8) {
  claim times(a, times(b, c)) == times(b, times(a, c))

  associates(a, b, c)
  associates(b, a, c)
  commutes(a, b)
}

// Divides p by x - point, and drops the remainder.
spec fn quotient(p: [u8], point: u8) -> [u8] {
  claim result.size == max(p.size - 1, 0)

  if p.size <= 1 { [] } else { [value_at(p[1..], point)] + quotient(p[1..], point) }
}

proof fn remainder_theorem(p: [u8], point: u8, x: u8) {
  decreases p.size

  claim value_at(p, x) == value_at(p, point) ^ times(x ^ point, value_at(quotient(p, point), x))

  if p.size <= 1 { return }
  remainder_theorem(p[1..], point, x)
  prove quotient(p, point)[1..] == quotient(p[1..], point)
  division_step(p[0], value_at(p[1..], point), value_at(quotient(p[1..], point), x), point, x)
}

proof fn division_step(a: u8, b: u8, c: u8, point: u8, x: u8) {
  claim a ^ times(x, b ^ times(x ^ point, c))
    == (a ^ times(point, b)) ^ times(x ^ point, b ^ times(x, c))

  distributes(x, b, times(x ^ point, c))
  distributes(x ^ point, b, times(x, c))
  distributes(b, x, point)
  factors_swap(x, x ^ point, c)
}

// Polynomials of k coefficients that agree at k different points agree everywhere.
pub proof fn points_determine(p: [u8], q: [u8], points: [u8], x: u8) {
  require p.size <= points.size, q.size <= points.size, points.all_distinct(point => point)
  require every point in points { value_at(p, point) == value_at(q, point) }
  decreases points.size

  claim value_at(p, x) == value_at(q, x)

  if points.is_empty() { return }
  last = points[points.size - 1]
  others = points[..points.size - 1]
  prove every other in others {
    value_at(quotient(p, last), other) == value_at(quotient(q, last), other)
  } by {
    quotients_agree(p, q, last, other)
  }

  points_determine(quotient(p, last), quotient(q, last), others, x)
  remainder_theorem(p, last, x)
  remainder_theorem(q, last, x)
}

proof fn quotients_agree(p: [u8], q: [u8], point: u8, x: u8) {
  require x != point, value_at(p, point) == value_at(q, point), value_at(p, x) == value_at(q, x)

  claim value_at(quotient(p, point), x) == value_at(quotient(q, point), x)

  remainder_theorem(p, point, x)
  remainder_theorem(q, point, x)
  cancels(
    value_at(p, point),
    x ^ point,
    value_at(quotient(p, point), x),
    value_at(quotient(q, point), x),
  )
}

proof fn cancels(term: u8, factor: u8, a: u8, b: u8) {
  require factor != 0, term ^ times(factor, a) == term ^ times(factor, b)

  claim a == b

  distributes(factor, a, b)
  field.zero_product(factor, a ^ b)
}
