// Proves that a column which enough of its spares agree with is the one that was sent.

part of columns

// How many slices don't have the byte that Lagrange's formula gives them.
spec fn dissenters(slices: [Slice], at: Int, known: [u8], values: [u8]) -> Int {
  slices.count(slice => slice.bytes.get(at) != erasure.lagrange(known, values, slice.index))
}

// The slices that a column was decoded from can't contradict it.
proof fn sources_agree(slices: [Slice], at: Int, known: [u8], values: [u8]) {
  require have_distinct_indexes(slices), known == slices.map(slice => slice.index)
  require values.size == slices.size,
    every row, slice in slices { slice.bytes.get(at) == values[row] }

  claim dissenters(slices, at, known, values) == 0

  prove every row, slice in slices {
    erasure.lagrange(known, values, slice.index) == values[row]
  } by {
    erasure.passes_through(known, values, row)
  }
}

// Whether good slices meet no dissent, and a column that passes the check is right.
spec fn Decoder.is_verdict(self, report: Report, at: Int, found: [u8], dissent: Int) -> Bool {
  (dissent == 0 or not report.is_agreed(@slices, at))
    and if report.is_trusted(@slices, @height, @check)
        and dissent <= @check.tolerated(@slices.size - @height) {
          report.column(at).is_prefix_of(found)
            and (@check is not :all_spares or report.is_agreed(@slices, at))
        }
}

proof fn verdict_is_right(decoder: Decoder, report: Report, at: Int, values: [u8], found: [u8]) {
  spec slices = decoder.slices
  spec height = decoder.height
  spec known = decoder.interpolator.known
  spec wanted = decoder.interpolator.wanted

  require 0 <= at < slices[0].bytes.size, report.column(at).size == height
  require values == slices[..height].map(slice => slice.bytes[at])
  require found == wanted.map(point => erasure.lagrange(known, values, point))

  spec dissent = dissenters(slices[..found.size], at, known, values)
  claim decoder.is_verdict(report, at, found, dissent)

  column = report.column(at)
  erasure.first_points_carry(column)
  sources_agree(slices[..height], at, known, values)
  if report.is_agreed(slices, at) {
    prove every row, point in wanted { found[row] == coded(column, point) } by {
      erasure.any_points_recover(column, known, values, known, point)
    }
  } else if report.is_trusted(slices, height, decoder.check)
      and dissent <= decoder.check.tolerated(slices.size - height) {
    // It agrees with as many good slices as it has bytes, and those determine it.
    prove report.bad_text_count(slices[..found.size]) <= report.bad_text_count(slices)
    points = witnesses(report, slices[..found.size], at, known, values)[..height]
    prove every row, point in wanted { found[row] == coded(column, point) } by {
      erasure.any_points_recover(column, known, values, points, point)
    }

    if decoder.check is :all_spares {
      prove dissenters(slices, at, known, values) == 0
      prove every slice in slices { slice.bytes.get(at) == coded(column, slice.index) } by {
        erasure.any_points_recover(column, known, values, points, slice.index)
      }
    }
  }
}

// The indexes of the good slices that agree with Lagrange's formula.
spec fn witnesses(report: Report, slices: [Slice], at: Int, known: [u8], values: [u8]) -> [u8] {
  require have_distinct_indexes(slices), every slice in slices { 0 <= at < slice.bytes.size }

  claim result.size
    >= slices.size - report.bad_text_count(slices) - dissenters(slices, at, known, values)
  claim every index in result { slices.any(slice => slice.index == index) }
  claim every index in result {
    erasure.lagrange(known, values, index) == coded(report.column(at), index)
  }

  claim erasure.are_distinct(result)

  last = slices.last() else return []
  others = witnesses(report, slices[..slices.size - 1], at, known, values)
  agrees = last.bytes[at] == erasure.lagrange(known, values, last.index)
  if report.has_slice(last) and agrees { others + [last.index] } else { others }
}
