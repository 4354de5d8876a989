// Proves that Lagrange's formula recovers the data from any points, and that the logarithms in
// `Interpolator.new` compute it.

part of erasure

import ./polynomial { plus_multiple, value_at }

// The polynomial whose values are `distances`.
spec fn with_roots(known: [u8], skipped: u8) -> [u8] {
  claim result.size <= known.size + if known.has(skipped) { 0 } else { 1 }

  last = known.last() else return [1]
  others = with_roots(known[..known.size - 1], skipped)
  if last == skipped { others } else { plus_multiple([u8(0)] + others, last, others) }
}

proof fn roots_give_distances(known: [u8], skipped: u8, x: u8) {
  decreases known.size

  claim value_at(with_roots(known, skipped), x) == distances(known, skipped, x)

  if known.is_empty() { return }
  last = known[known.size - 1]
  others = with_roots(known[..known.size - 1], skipped)
  roots_give_distances(known[..known.size - 1], skipped, x)
  polynomial.values_add([u8(0)] + others, last, others, x)
  prove ([u8(0)] + others)[1..] == others
  field.distributes(value_at(others, x), x, last)
}

// The polynomial that the first `count` terms of Lagrange's formula add up to.
spec fn fitted(known: [u8], values: [u8], count: Int) -> [u8] {
  require count <= known.size, count <= values.size
  claim result.size <= known.size

  if count <= 0 { return [] }
  point = known[count - 1]
  factor = times(values[count - 1], inverse(distances(known, point, point)))
  plus_multiple(fitted(known, values, count - 1), factor, with_roots(known, point))
}

proof fn terms_are_polynomial(known: [u8], values: [u8], count: Int, x: u8) {
  require 0 <= count <= known.size, count <= values.size
  decreases count

  claim value_at(fitted(known, values, count), x) == dot(values, weights(known, x), count)

  if count == 0 { return }
  point = known[count - 1]
  scale = inverse(distances(known, point, point))
  earlier = fitted(known, values, count - 1)
  terms_are_polynomial(known, values, count - 1, x)
  polynomial.values_add(earlier, times(values[count - 1], scale), with_roots(known, point), x)
  roots_give_distances(known, point, x)
  field.associates(values[count - 1], scale, distances(known, point, x))
  unfold weight(known, point, x)
}

proof fn weight_at_known(known: [u8], point: u8, x: u8) {
  require known.has(x)

  claim weight(known, point, x) == if x == point { 1 } else { 0 }

  field.inverse_cancels(distances(known, point, point))
  unfold weight(known, point, x)
}

proof fn terms_at_known(known: [u8], values: [u8], count: Int, at: Int) {
  require are_distinct(known), values.size == known.size
  require 0 <= count <= known.size, 0 <= at < known.size
  decreases count

  claim dot(values, weights(known, known[at]), count) == if at < count { values[at] } else { 0 }

  if count == 0 { return }
  terms_at_known(known, values, count - 1, at)
  weight_at_known(known, known[count - 1], known[at])
  field.times_one(values[at])
}

// Lagrange's formula is a polynomial.
proof fn is_polynomial(known: [u8], values: [u8], x: u8) {
  require values.size == known.size

  claim lagrange(known, values, x) == value_at(fitted(known, values, known.size), x)

  terms_are_polynomial(known, values, known.size, x)
}

// It passes through each known point.
proof fn passes_through(known: [u8], values: [u8], at: Int) {
  require are_distinct(known), values.size == known.size, 0 <= at < known.size

  claim lagrange(known, values, known[at]) == values[at]

  terms_at_known(known, values, known.size, at)
}

// Any k different messages give back each of the k bytes that were encoded.
pub proof fn any_points_recover(data: [u8], known: [u8], values: [u8], at: Int) {
  require 0 <= at < data.size <= max_points, known.size == data.size, values.size == data.size
  require are_distinct(known), every i, point in known { values[i] == coded(data, point) }

  claim lagrange(known, values, u8(at)) == data[at]

  points = first_points(data.size)
  sent = fitted(points, data, data.size)
  found = fitted(known, values, known.size)
  prove every i, point in known { value_at(found, point) == value_at(sent, point) } by {
    passes_through(known, values, i)
    is_polynomial(known, values, point)
    is_polynomial(points, data, point)
    unfold coded(data, point)
  }

  polynomial.points_determine(found, sent, known, u8(at))
  passes_through(points, data, at)
  is_polynomial(points, data, u8(at))
  is_polynomial(known, values, u8(at))
}
