// Proves that Lagrange's formula recovers the data from any points, and that the logarithms in
// `Interpolator.new` compute it.

part of erasure

import ./polynomial { plus_multiple, value_at }

// ## The formula

// The polynomial whose values are `distances`.
spec fn with_roots(known: [u8], skipped: u8) -> [u8] {
  claim result.size <= known.size + if known.has(skipped) { 0 } else { 1 }

  last = known.last() else return [1]
  others = with_roots(known[..known.size - 1], skipped)
  if last == skipped { others } else { plus_multiple([u8(0)] + others, last, others) }
}

proof fn roots_give_distances(known: [u8], skipped: u8, x: u8) {
  decreases known.size

  claim value_at(with_roots(known, skipped), x) == distances(known, skipped, x)

  if known.is_empty() { return }
  last = known[known.size - 1]
  others = with_roots(known[..known.size - 1], skipped)
  roots_give_distances(known[..known.size - 1], skipped, x)
  polynomial.values_add([u8(0)] + others, last, others, x)
  field.distributes(value_at(others, x), x, last)
}

// The polynomial that the first `count` terms of Lagrange's formula add up to.
spec fn fitted(known: [u8], values: [u8], count: Int) -> [u8] {
  require count <= known.size, count <= values.size
  claim result.size <= known.size

  if count <= 0 { return [] }
  point = known[count - 1]
  factor = times(values[count - 1], inverse(distances(known, point, point)))
  plus_multiple(fitted(known, values, count - 1), factor, with_roots(known, point))
}

proof fn terms_are_polynomial(known: [u8], values: [u8], count: Int, x: u8) {
  require 0 <= count <= known.size, count <= values.size
  decreases count

  claim value_at(fitted(known, values, count), x) == dot(values, weights(known, x), count)

  if count == 0 { return }
  point = known[count - 1]
  scale = inverse(distances(known, point, point))
  earlier = fitted(known, values, count - 1)
  terms_are_polynomial(known, values, count - 1, x)
  polynomial.values_add(earlier, times(values[count - 1], scale), with_roots(known, point), x)
  roots_give_distances(known, point, x)
  field.associates(values[count - 1], scale, distances(known, point, x))
  unfold weight(known, point, x)
}

proof fn weight_at_known(known: [u8], point: u8, x: u8) {
  require known.has(x)

  claim weight(known, point, x) == if x == point { 1 } else { 0 }

  field.inverse_cancels(distances(known, point, point))
}

proof fn terms_at_known(known: [u8], values: [u8], count: Int, at: Int) {
  require are_distinct(known), values.size == known.size
  require 0 <= count <= known.size, 0 <= at < known.size
  decreases count

  claim dot(values, weights(known, known[at]), count) == if at < count { values[at] } else { 0 }

  if count == 0 { return }
  terms_at_known(known, values, count - 1, at)
  weight_at_known(known, known[count - 1], known[at])
  field.times_one(values[at])
}

// Lagrange's formula is a polynomial.
proof fn is_polynomial(known: [u8], values: [u8], x: u8) {
  require values.size == known.size

  claim lagrange(known, values, x) == value_at(fitted(known, values, known.size), x)

  terms_are_polynomial(known, values, known.size, x)
}

// It passes through each known point.
pub proof fn passes_through(known: [u8], values: [u8], at: Int) {
  require are_distinct(known), values.size == known.size, 0 <= at < known.size

  claim lagrange(known, values, known[at]) == values[at]

  terms_at_known(known, values, known.size, at)
}

// If the formula gives the right byte for any k different messages, it does for all of them.
pub proof fn any_points_recover(data: [u8], known: [u8], values: [u8], right: [u8], x: u8) {
  require data.size <= max_points, known.size == data.size, values.size == data.size
  require right.size == data.size, are_distinct(right)
  require every point in right { lagrange(known, values, point) == coded(data, point) }

  claim lagrange(known, values, x) == coded(data, x)

  points = first_points(data.size)
  sent = fitted(points, data, data.size)
  found = fitted(known, values, known.size)

  // The sender's polynomial and the receiver's agree at k points, so they agree everywhere.
  prove every point in right { value_at(found, point) == value_at(sent, point) } by {
    is_polynomial(known, values, point)
  }

  polynomial.points_determine(found, sent, right, x)
}

// The first k messages carry the k bytes as they are.
pub proof fn first_points_carry(data: [u8]) {
  require data.size <= max_points

  claim every at, byte in data { coded(data, u8(at)) == byte } by {
    passes_through(first_points(data.size), data, at)
  }
}

// ## The logarithms

proof fn distances_by_logs(known: [u8], x: u8) {
  decreases known.size

  claim distances(known, x, x) == two_to(known.sum(other => log_of(x ^ other)))

  if known.is_empty() { return }
  last = known[known.size - 1]
  others = known[..known.size - 1]
  distances_by_logs(others, x)
  field.power_of_log(x ^ last)
  field.exponents_add(log_of(x ^ last), others.sum(other => log_of(x ^ other)))
}

proof fn one_distance_splits_off(known: [u8], point: u8, x: u8) {
  require are_distinct(known), not known.has(x)
  decreases known.size

  spec rest = distances(known, point, x)
  claim distances(known, x, x) == if known.has(point) { times(x ^ point, rest) } else { rest }

  if known.is_empty() { return }
  others = known[..known.size - 1]
  one_distance_splits_off(others, point, x)
  polynomial.factors_swap(x ^ point, x ^ known[known.size - 1], distances(others, point, x))
}

proof fn weight_by_logs(known: [u8], point: u8, x: u8, dividend: Int, divisor: Int) {
  require are_distinct(known), known.has(point), not known.has(x)
  require two_to(dividend) == distances(known, x, x)
  require two_to(divisor) == distances(known, point, point)

  claim weight(known, point, x) == two_to(dividend + 2 * period - log_of(x ^ point) - divisor)

  one_distance_splits_off(known, point, x)
  field.power_of_log(x ^ point)
  field.exponents_subtract(dividend, log_of(x ^ point), distances(known, point, x))
  field.inverse_of_power(divisor)
}

// ## The table of weights

// Whether the rows have all the weights that come before this one, and zeros for the rest.
spec fn is_filled_to(rows: [Lanes], known: [u8], wanted: [u8], place: Int, at: Int) -> Bool {
  opaque
  every p, x in wanted {
    every i, point in known {
      stored(rows, known.size, p, i)
        == if p < place or (p == place and i < at) { weight(known, point, x) } else { 0 }
    }
  }
}

// Whether `after` is `before` with one entry set to `value`.
spec fn is_write(before: [Lanes], after: [Lanes], row: Int, lane: Int, value: u8) -> Bool {
  0 <= row < before.size and after.size == before.size and every r in 0..before.size {
    every l in 0..lane_count {
      after[r][l] == if r == row and l == lane { value } else { before[r][l] }
    }
  }
}

proof fn fills_one_weight(
  before: [Lanes],
  after: [Lanes],
  known: [u8],
  wanted: [u8],
  place: Int,
  at: Int,
) {
  require 0 <= place < wanted.size, 0 <= at < known.size
  require is_filled_to(before, known, wanted, place, at)
  require is_write(
    before,
    after,
    place / lane_count * known.size + at,
    place % lane_count,
    weight(known, known[at], wanted[place]),
  )

  claim is_filled_to(after, known, wanted, place, at + 1)
}

proof fn fills_known_point(
  before: [Lanes],
  after: [Lanes],
  known: [u8],
  wanted: [u8],
  place: Int,
  at: Int,
) {
  require are_distinct(known), 0 <= at < known.size, 0 <= place < wanted.size
  require known[at] == wanted[place], is_filled_to(before, known, wanted, place, 0)
  require is_write(before, after, place / lane_count * known.size + at, place % lane_count, 1)

  claim is_filled_to(after, known, wanted, place + 1, 0)

  prove every i, point in known {
    weight(known, point, wanted[place]) == if i == at { 1 } else { 0 }
  } by {
    weight_at_known(known, point, wanted[place])
  }
}
