// A Reed-Solomon erasure code.
//
// Any k bytes are the values at 0, 1 … k - 1 of just one polynomial of degree less than k. Message
// i carries that polynomial's value at i, and its values at any k points determine all the others.
// So encoding and decoding are the same job: from the values at some points, find those at others.

part spec/erasure, proofs/erasure

import ./field { Lanes, dot, inverse, lane_count, log_of, period, times, two_to }

// The field has no more points than this, and each message needs its own.
pub const max_points = 256

pub type PointCount = Int where 1 <= it <= max_points

// Finds a polynomial's values at 0, 1, 2… from its values at some known points.
pub type Interpolator {
  pub readonly known: ProofOnly<List<u8>>,
  pub readonly known_count: PointCount,
  pub readonly wanted_count: PointCount,

  // What each known value adds to each wanted one. For every 32 wanted points, there's a row for
  // each known point.
  rows: List<Lanes>,
} where rows.size == wanted_count.ceil_div(lane_count) * known_count
  claim @known.size == @known_count and has_weights(@rows, @known, @wanted_count)

pub fn Interpolator.new(known: [u8], wanted_count: PointCount) -> Interpolator {
  require 1 <= known.size <= max_points
  proved require are_distinct(known)

  claim result.known_count == known.size and result.wanted_count == wanted_count
  claim result.known == known

  // In Lagrange's formula, the weight of known point p at another point x is
  //   distances(x) / ((x - p) * distances(p))
  // which takes only sums and differences of logarithms.
  var divisors = [u8(0); max_points]
  for at, point in known {
    invariant every i in 0..at { two_to(divisors[i]) == distances(known, known[i], known[i]) }

    divisors[at] = log_distances(known, point)
  }

  var rows = List.filled(wanted_count.ceil_div(lane_count) * known.size, [u8(0); lane_count])
  for wanted in 0..wanted_count {
    // Weights that haven't been set are still 0, which is right for all but one at a known point.
    invariant is_filled_to(rows, known, wanted, 0)

    first_row = wanted / lane_count * known.size
    lane = wanted % lane_count
    if known.find(u8(wanted)) is some(at) {
      spec before = rows
      rows[first_row + at][lane] = 1
      proof fills_known_point(before, rows, known, wanted, at)
      continue
    }

    dividend = Int(log_distances(known, u8(wanted))) + 2 * period
    for at, point in known {
      invariant is_filled_to(rows, known, wanted, at)

      spec before = rows
      rows[first_row + at][lane] =
        field.power(dividend - field.log(u8(wanted) ^ point) - divisors[at])
      proof weight_by_logs(known, point, u8(wanted), dividend - 2 * period, divisors[at])
      proof fills_one_weight(before, rows, known, wanted, at)
    }
  }

  Interpolator { known: proof_only(known), known_count: known.size, wanted_count, rows }
}

// Appends the wanted values, given the value at each known point.
pub fn Interpolator.append(self, values: [u8], edit output: List<u8>) {
  require values.size == @known_count

  claim output.size == old output.size + @wanted_count
  claim output[..old output.size] == old output
  claim every wanted in 0..@wanted_count {
    output[old output.size + wanted] == lagrange(@known, values, u8(wanted))
  }

  for block in 0..@wanted_count.ceil_div(lane_count) {
    invariant output.size == old output.size + min(block * lane_count, @wanted_count)
    invariant every wanted in 0..min(block * lane_count, @wanted_count) {
      output[old output.size + wanted] == lagrange(@known, values, u8(wanted))
    }

    sum = field.weighted_sum(@rows[block * @known_count..(block + 1) * @known_count], values)
    prove every wanted in block * lane_count..min((block + 1) * lane_count, @wanted_count) {
      sum[wanted - block * lane_count] == lagrange(@known, values, u8(wanted))
    }

    output.extend(sum.first_items(@wanted_count - block * lane_count))
  }
}

// Encodes data of any size, and keeps its tables for as long as the size stays the same.
pub type Encoder { interpolator: Interpolator }
  claim @interpolator.known == first_points(@interpolator.known_count)
  claim @interpolator.wanted_count == max_points

pub fn Encoder.new() -> Encoder { Encoder { interpolator: Interpolator([0], max_points) } }

// Returns the byte that each message would carry for this data.
pub fn Encoder.encode(edit self, data: [u8]) -> List<u8> {
  require 1 <= data.size <= max_points

  claim result.size == max_points
  claim every index, byte in result { byte == coded(data, u8(index)) }

  if @interpolator.known_count != data.size {
    @interpolator = Interpolator(List.filled_by(data.size, point => u8(point)), max_points)
  }

  var bytes = List<u8>()
  @interpolator.append(data, edit bytes)
  bytes
}

// The logarithm of the product of a point's distances from all the known points but itself.
fn log_distances(known: [u8], point: u8) -> u8 {
  require known.size <= max_points

  claim two_to(result) == distances(known, point, point) by { distances_by_logs(known, point) }

  u8(known.sum(other => Int(field.log(point ^ other))) % period)
}
