// Decodes a column from the first slices, as many as its height, and checks it against the others,
// which are its spares.

part of columns

// Which of its spares a column has to agree with.
//
// If it was decoded from one bad slice, every good spare contradicts it. With `most_spares`, a bad
// spare is overruled by as many good ones.
pub type Check = no_spares | first_spare | most_spares | all_spares

// How many of this many spares are compared with a column.
fn Check.compared(self, spares: Size) -> Size {
  match self {
    :no_spares => 0
    :first_spare => min(spares, 1)
    :most_spares | :all_spares => spares
  }
}

// How many of them may contradict it.
fn Check.tolerated(self, spares: Size) -> Size {
  if self is :most_spares { spares / 2 } else { 0 }
}

// The interpolator gives the column, and then the byte that each compared spare should have.
pub type Decoder {
  pub readonly slices: [Slice],
  pub readonly height: Threshold,
  pub readonly check: Check,
  interpolator: Interpolator,
} where height <= slices.size
  claim belong_together(@slices)
  claim @interpolator.known == @slices[..@height].map(slice => slice.index)
  claim @interpolator.wanted.size == @height + @check.compared(@slices.size - @height)
  claim every at, point in @interpolator.wanted {
    point == if at < @height { at } else { @slices[at].index }
  }

pub fn Decoder.new(slices: [Slice], height: Threshold, check: Check) -> Decoder {
  require height <= slices.size
  proved require belong_together(slices)

  claim result.slices == slices and result.height == height and result.check == check

  proof pigeonhole_in_range(slices, slice => Int(slice.index), 0, max_points)
  known = slices[..height].map(slice => slice.index)
  wanted_count = height + check.compared(slices.size - height)
  wanted = List.filled_by(wanted_count, at => if at < height { u8(at) } else { slices[at].index })
  Decoder { slices, height, check, interpolator: Interpolator(known, wanted) }
}

// Returns none if the column fails the check.
pub fn Decoder.column(self, at: Size) -> List<u8>? {
  proved require at < @slices[0].bytes.size

  claim every report: Report {
    if report.column(at).size == @height {
      if result is some(column) {
        if report.is_trusted(@slices, @height, @check) {
          column == report.column(at)
            and (@check is not :all_spares or report.is_agreed(@slices, at))
        }
      } else {
        not report.is_agreed(@slices, at)
      }
    }
  }

  var values = [u8(0); max_points], found = List<u8>()
  for row, slice in @slices[..@height] { values[row] = slice.bytes[at] }
  @interpolator.append(values[..@height], edit found)

  proof sources_agree(@slices[..@height], at, @interpolator.known, values[..@height])
  var dissent = 0
  for row in @height..found.size {
    invariant dissent == dissenters(@slices[..row], at, @interpolator.known, values[..@height])

    if @slices[row].bytes[at] != found[row] { dissent += 1 }
  }

  prove every report: Report {
    if report.column(at).size == @height { @is_verdict(report, at, found, dissent) }
  } by {
    verdict_is_right(self, report, at, values[..@height], found)
  }

  if dissent > @check.tolerated(@slices.size - @height) { return none }
  found.truncate(@height)
  found
}
