// A Reed-Solomon erasure code.
//
// Any k bytes are the values at 0, 1 … k - 1 of just one polynomial of degree less than k. Message
// i carries that polynomial's value at i, and its values at any k points determine all the others.
// So encoding and decoding are the same job: from the values at some points, find those at others.

part proofs/erasure

import ./field { Lanes, dot, inverse, lane_count, period, times }

// The field has no more points than this, and each message needs its own.
pub const max_points = 256

pub type PointCount = Int where 1 <= it <= max_points

// The byte that message `index` carries for some data.
pub spec fn coded(data: [u8], index: u8) -> u8 {
  opaque
  lagrange(first_points(data.size), data, index)
}

pub spec fn first_points(count: Int) -> [u8] {
  range_list(0, min(count, max_points)).map(point => u8(point))
}

pub spec fn are_distinct(points: [u8]) -> Bool { points.all_distinct(point => point) }

// Lagrange's formula, for the value at x of the polynomial that has these values at these points.
pub spec fn lagrange(known: [u8], values: [u8], x: u8) -> u8 {
  opaque
  dot(values, weights(known, x), min(known.size, values.size))
}

spec fn weights(known: [u8], x: u8) -> [u8] { known.map(point => weight(known, point, x)) }

spec fn weight(known: [u8], point: u8, x: u8) -> u8 {
  opaque
  times(inverse(distances(known, point, point)), distances(known, point, x))
}

// The product of x's distances from all the known points but one.
spec fn distances(known: [u8], skipped: u8, x: u8) -> u8 {
  claim (result == 0) == (x != skipped and known.has(x))

  last = known.last() else return 1
  others = distances(known[..known.size - 1], skipped, x)
  if last == skipped { others } else { times(x ^ last, others) }
}

// Finds a polynomial's values at 0, 1, 2… from its values at some known points.
pub type Interpolator {
  pub readonly known_count: PointCount,
  pub readonly wanted_count: PointCount,

  // What each known value adds to each wanted one. For every 32 wanted points, there's a row for
  // each known point.
  rows: List<Lanes>,
} where rows.size == wanted_count.ceil_div(lane_count) * known_count

// The known points all have to differ.
pub fn Interpolator.new(known: [u8], wanted_count: PointCount) -> Interpolator {
  require 1 <= known.size <= max_points

  claim result.known_count == known.size and result.wanted_count == wanted_count

  // In Lagrange's formula, the weight of known point p at another point x is
  //   distances(x) / ((x - p) * distances(p))
  // which takes only sums and differences of logarithms.
  var divisors = [u8(0); max_points]
  for at, point in known { divisors[at] = log_distances(known, point) }

  var rows = List.filled(wanted_count.ceil_div(lane_count) * known.size, [u8(0); lane_count])
  for wanted in 0..wanted_count {
    first_row = wanted / lane_count * known.size
    lane = wanted % lane_count
    if known.find(u8(wanted)) is some(at) {
      rows[first_row + at][lane] = 1
      continue
    }

    dividend = Int(log_distances(known, u8(wanted))) + 2 * period
    for at, point in known {
      rows[first_row + at][lane] =
        field.power(dividend - field.log(u8(wanted) ^ point) - divisors[at])
    }
  }

  Interpolator { known_count: known.size, wanted_count, rows }
}

// Appends the wanted values, given the value at each known point.
pub fn Interpolator.append(self, values: [u8], edit output: List<u8>) {
  require values.size == @known_count

  claim output.size == old output.size + @wanted_count

  for block in 0..@wanted_count.ceil_div(lane_count) {
    invariant output.size == old output.size + min(block * lane_count, @wanted_count)

    sum = field.weighted_sum(@rows[block * @known_count..(block + 1) * @known_count], values)
    output.extend(sum.first_items(@wanted_count - block * lane_count))
  }
}

// The logarithm of the product of a point's distances from all the known points but itself.
fn log_distances(known: [u8], point: u8) -> u8 {
  require known.size <= max_points

  u8(known.sum(other => Int(field.log(point ^ other))) % period)
}
