import random
import ./plain

fn interpolated(known: [u8], values: [u8], wanted: [u8]) -> List<u8> {
  var output = List<u8>()
  Interpolator(known, wanted).append(values, edit output)
  output
}

// Whether a random polynomial's values are found from those at random points.
fn finds_polynomial(known_count: PointCount, wanted_count: PointCount, seed: Int) -> Bool {
  var rng = random.new(seed)
  coefficients = rng.bytes(known_count)
  points = List.filled_by(max_points, point => u8(point))
  known = rng.sample(points, known_count)
  wanted = rng.sample(points, wanted_count)
  values = known.map(point => plain.value_at(coefficients, point))
  interpolated(known, values, wanted) == wanted.map(point => plain.value_at(coefficients, point))
}

test "a constant and a line, worked by hand" {
  expect interpolated([200], [7], [0, 1, 2]) == [7, 7, 7]

  // The line is 2x + 1.
  expect interpolated([0, 1], [1, 3], [0, 1, 2, 3]) == [1, 3, 5, 7]
  expect interpolated([3, 2], [7, 5], [0, 1]) == [1, 3]
}

test "any points give the polynomial back" (known: PointCount, wanted: PointCount, seed: Int) {
  expect finds_polynomial(known, wanted, seed)
}

test "at the edges of a row and of the field" {
  expect finds_polynomial(each(1, 32, 33, 255, 256), each(1, 31, 32, 33, 256), 1)
}
