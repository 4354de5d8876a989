// The erasure code, as the claims describe it.

part of erasure

// The byte that message `index` carries for some data.
pub spec fn coded(data: [u8], index: u8) -> u8 {
  opaque
  lagrange(first_points(data.size), data, index)
}

pub spec fn first_points(count: Int) -> [u8] {
  range_list(0, min(count, max_points)).map(point => u8(point))
}

pub spec fn are_distinct(points: [u8]) -> Bool { points.all_distinct(point => point) }

// Lagrange's formula, for the value at x of the polynomial that has these values at these points.
pub spec fn lagrange(known: [u8], values: [u8], x: u8) -> u8 {
  opaque
  dot(values, weights(known, x), min(known.size, values.size))
}

spec fn weights(known: [u8], x: u8) -> [u8] { known.map(point => weight(known, point, x)) }

spec fn weight(known: [u8], point: u8, x: u8) -> u8 {
  opaque
  times(inverse(distances(known, point, point)), distances(known, point, x))
}

// The product of x's distances from all the known points but one.
spec fn distances(known: [u8], skipped: u8, x: u8) -> u8 {
  claim (result == 0) == (x != skipped and known.has(x))

  last = known.last() else return 1
  others = distances(known[..known.size - 1], skipped, x)
  if last == skipped { others } else { times(x ^ last, others) }
}

// Whether the rows have been filled in for all the wanted points.
spec fn has_weights(rows: [Lanes], known: [u8], wanted: [u8]) -> Bool {
  opaque
  every place, x in wanted {
    every at, point in known {
      stored(rows, known.size, place, at) == weight(known, point, x)
    }
  }
}

// What the rows have for the wanted point at `place` and the known point at `at`.
spec fn stored(rows: [Lanes], known_count: Int, place: Int, at: Int) -> u8 {
  row = rows.get(place / lane_count * known_count + at) else return 0
  row[place.floor_mod(lane_count)]
}
