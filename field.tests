import ./plain

test "every byte but 0 is the power that its logarithm says" {
  for byte in 1..256 { expect power(log(u8(byte))) == byte }
}

test "every product matches long multiplication" {
  for first in 0..256 by lane_count {
    var row = [u8(0); lane_count]
    for lane in 0..lane_count { row[lane] = u8(first + lane) }
    for weight in 0..256 {
      expect weighted_sum([row], [u8(weight)])[..] == row.map(byte => plain.times(byte, u8(weight)))
    }
  }
}

test "a weighted sum adds up its products" (terms: List<(Lanes, u8)>) {
  var expected = [u8(0); lane_count]
  for (row, weight) in terms {
    for lane in 0..lane_count { expected[lane] ^= plain.times(row[lane], weight) }
  }

  expect weighted_sum(terms.map(term => term.0), terms.map(term => term.1)) == expected
}
