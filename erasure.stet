// A Reed-Solomon erasure code.
//
// Any k bytes are the values at 0, 1 … k - 1 of just one polynomial of degree less than k. Message
// i carries that polynomial's value at i, and its values at any k points determine all the others.
// So encoding and decoding are the same job: from the values at some points, find those at others.

part spec/erasure, proofs/erasure

import ./field { Lanes, dot, inverse, lane_count, log_of, period, times, two_to }

// The field has no more points than this, and each message needs its own.
pub const max_points = 256

pub type PointCount = Int where 1 <= it <= max_points

// Finds a polynomial's values at some wanted points from its values at some known ones.
pub type Interpolator {
  pub readonly known: ProofOnly<List<u8>>,
  pub readonly wanted: ProofOnly<List<u8>>,
  pub readonly known_count: PointCount,
  pub readonly wanted_count: PointCount,

  // What each known value adds to each wanted one. For every 32 wanted points, there's a row for
  // each known point.
  rows: List<Lanes>,
} where rows.size == wanted_count.ceil_div(lane_count) * known_count
  claim @known.size == @known_count and @wanted.size == @wanted_count
  claim has_weights(@rows, @known, @wanted)

pub fn Interpolator.new(known: [u8], wanted: [u8]) -> Interpolator {
  require 1 <= known.size <= max_points, 1 <= wanted.size <= max_points
  proved require are_distinct(known)

  claim result.known_count == known.size and result.wanted_count == wanted.size
  claim result.known == known and result.wanted == wanted

  // In Lagrange's formula, the weight of known point p at another point x is
  //   distances(x) / ((x - p) * distances(p))
  // which takes only sums and differences of logarithms.
  var divisors = [u8(0); max_points]
  for at, point in known {
    invariant every i in 0..at { two_to(divisors[i]) == distances(known, known[i], known[i]) }

    divisors[at] = log_distances(known, point)
  }

  var rows = List.filled(wanted.size.ceil_div(lane_count) * known.size, [u8(0); lane_count])
  for place, x in wanted {
    // Weights that haven't been set are still 0, which is right for all but one at a known point.
    invariant is_filled_to(rows, known, wanted, place, 0)

    first_row = place / lane_count * known.size
    lane = place % lane_count
    if known.find(x) is some(at) {
      spec before = rows
      rows[first_row + at][lane] = 1
      proof fills_known_point(before, rows, known, wanted, place, at)
      continue
    }

    dividend = Int(log_distances(known, x)) + 2 * period
    for at, point in known {
      invariant is_filled_to(rows, known, wanted, place, at)

      spec before = rows
      rows[first_row + at][lane] = field.power(dividend - field.log(x ^ point) - divisors[at])
      proof weight_by_logs(known, point, x, dividend - 2 * period, divisors[at])
      proof fills_one_weight(before, rows, known, wanted, place, at)
    }
  }

  Interpolator {
    known: proof_only(known),
    wanted: proof_only(wanted),
    known_count: known.size,
    wanted_count: wanted.size,
    rows,
  }
}

// Appends the wanted values, given the value at each known point.
pub fn Interpolator.append(self, values: [u8], edit output: List<u8>) {
  require values.size == @known_count

  claim output.size == old output.size + @wanted_count
  claim output[..old output.size] == old output
  claim every place in 0..@wanted_count {
    output[old output.size + place] == lagrange(@known, values, @wanted[place])
  }

  for block in 0..@wanted_count.ceil_div(lane_count) {
    invariant output.size == old output.size + min(block * lane_count, @wanted_count)
    invariant every place in 0..min(block * lane_count, @wanted_count) {
      output[old output.size + place] == lagrange(@known, values, @wanted[place])
    }

    sum = field.weighted_sum(@rows[block * @known_count..(block + 1) * @known_count], values)
    prove every place in block * lane_count..min((block + 1) * lane_count, @wanted_count) {
      sum[place - block * lane_count] == lagrange(@known, values, @wanted[place])
    }

    output.extend(sum.first_items(@wanted_count - block * lane_count))
  }
}

// The logarithm of the product of a point's distances from all the known points but itself.
fn log_distances(known: [u8], point: u8) -> u8 {
  require known.size <= max_points

  claim two_to(result) == distances(known, point, point) by { distances_by_logs(known, point) }

  u8(known.sum(other => Int(field.log(point ^ other))) % period)
}
