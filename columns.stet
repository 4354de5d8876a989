// Turns a report's sections into a slice for each message, and back.
//
// The sections are joined into one stream, each after its size as a varint. The stream is cut into
// columns, and a column of k bytes is encoded as one byte of every slice, so that any k slices give
// it back. A column's height is the threshold of the section that it starts in.
//
// Where a section ends partway down a column, the next one fills the rest. That can't hold up
// either of them, since thresholds never fall. So only the very last column is padded.

part decoder, spec/columns, proofs/columns, proofs/decoder

import leb128
import ./erasure { Interpolator, PointCount, coded, first_points, max_points }

// How many messages it takes to recover a section.
pub type Threshold = PointCount

// A report's sections, joined. `ends` has the offset at which each one ends.
pub type Stream {
  pub readonly bytes: List<u8>,
  pub readonly ends: List<Size>,
  pub readonly sections: ProofOnly<List<List<u8>>>,
}
  claim every end in @ends { end <= @bytes.size }
  claim @bytes == joined(@sections) and @ends.size == @sections.size
  claim every rank, end in @ends { end == start_of(@sections, rank + 1) }

// What one message carries: a byte of each column.
pub data Slice { index: u8, bytes: List<u8> }

pub spec fn have_distinct_indexes(slices: [Slice]) -> Bool {
  every at, slice in slices {
    every earlier in 0..at { slices[earlier].index != slice.index }
  }
}

pub fn Stream.new(sections: [[u8]]) -> Stream {
  claim result.ends.size == sections.size and result.sections == sections

  var bytes = List<u8>(), ends = List<Size>()
  for done, section in sections {
    leb128.put(edit bytes, u64(section.size))
    bytes.extend(section)
    ends.push(bytes.size)
    proof joins_next(sections, done)
  }

  Stream { bytes, ends, sections: proof_only(sections) }
}

// Returns the number of columns, which is the size of each slice.
pub fn count(ends: [Size], thresholds: [Threshold]) -> Size {
  require ends.size == thresholds.size

  var columns = 0, covered = 0
  for rank, end in ends {
    invariant 0 <= columns <= covered < (1 << 56) + max_points and columns <= 1 << 56

    added = max(end - covered, 0).ceil_div(thresholds[rank])
    columns += added
    covered += added * thresholds[rank]
  }

  columns
}

pub fn spread(stream: Stream, thresholds: [Threshold], message_count: PointCount) -> List<Slice> {
  require thresholds.size == stream.ends.size

  claim result.size == message_count
  claim every slice in result { slice.bytes.size == count(stream.ends, thresholds) }

  spec report = Report { sections: stream.sections, thresholds }
  claim every index, slice in result { slice.index == index and report.has_slice(slice) }

  points = List.filled_by(max_points, point => u8(point))
  var padded = copy stream.bytes
  padded.grow_by(max_points, 0)
  prove padded == report.padded(0, stream.bytes.size + max_points)

  // This gets the first column's byte for each message, then the second column's, and so on.
  var encoded = List<u8>(), covered = 0
  var encoder = Interpolator([0], points[..message_count])
  spec var columns = 0
  for rank, end in stream.ends {
    invariant covered == count.given(stream.ends, thresholds).after(rank).covered
    invariant columns == count.given(stream.ends, thresholds).after(rank).columns
    invariant columns >= 0 and encoded.size == columns * message_count
    invariant encoder.wanted == first_points(message_count)
    invariant encoder.known == first_points(encoder.known_count)
    invariant covered == report.column_start(columns) and covered >= start_of(stream.sections, rank)
    invariant report.is_encoded(encoded, columns, message_count)

    height = thresholds[rank]
    spec covered_before = covered
    spec columns_before = columns
    for done in 0..max(end - covered, 0).ceil_div(height) {
      invariant covered == covered_before + done * height and columns == columns_before + done
      invariant encoded.size == columns * message_count
      invariant encoder.wanted == first_points(message_count)
      invariant encoder.known == first_points(encoder.known_count)
      invariant covered == report.column_start(columns)
      invariant report.is_encoded(encoded, columns, message_count)

      prove covered < end
      proof height_in_section(report, rank, covered)
      prove padded[covered..covered + height] == report.column(columns) by {
        unfold report.column(columns)
      }

      spec before = encoded

      if encoder.known_count != height {
        encoder = Interpolator(points[..height], points[..message_count])
      }

      prove encoder.known == first_points(height)
      encoder.append(padded[covered..covered + height], edit encoded)
      covered += height
      proof encodes_column(report, before, encoded, columns, message_count)
      spec columns += 1
    }
  }

  prove report.column_start(columns) >= stream.bytes.size
  prove encoded.size / message_count == columns
  slices = List.filled_by(message_count, index => Slice {
    index: u8(index),
    bytes: List.filled_by(encoded.size / message_count, at => encoded[at * message_count + index]),
  })

  prove every slice in slices { report.has_slice(slice) } by {
    is_dealt(report, encoded, message_count, slice)
  }

  slices
}

// The leading sections of a report, and where in the stream the next one starts. Each column is
// only decoded when it's reached, since that's when its height is known.
pub type Gathered {
  pub readonly sections: List<List<u8>> = [],
  pub readonly columns_done: Size = 0,
  decoded: List<u8> = [],
  offset: Size = 0,
}
  claim @offset <= @decoded.size

// Reads a section for each threshold, which may be just the first few of the report's, carrying on
// from `start`. It stops early at a column that fails the check, or a section that claims to be
// longer than the slices have room for.
pub fn gather(
  slices: [Slice],
  thresholds: [Threshold],
  check: Check,
  take start: Gathered = Gathered {},
) -> Gathered {
  proved require are_enough(slices, thresholds) and start.sections.size <= thresholds.size

  claim result.sections.size <= thresholds.size

  // Good slices give back the report's sections exactly.
  claim every report: Report {
    if report.has_thresholds(thresholds) and start.follows(report) and report.has_slices(slices) {
      result.sections == report.sections[..thresholds.size]
    }
  }

  // A few bad ones may stop a section at a column that they have wrong, but can't change it.
  claim every report: Report {
    every rank, threshold in thresholds {
      if report.has_thresholds(thresholds)
          and start.follows(report)
          and report.is_trusted(slices, threshold, check) {
        if rank < result.sections.size {
          result.sections[rank] == report.sections[rank]
        } else if rank == result.sections.size {
          result.follows(report) and report.is_disputed(slices, result.columns_done, threshold)
        }
      }
    }
  }

  // Checking all the spares misses no damage.
  claim every report: Report {
    if report.is_fully_checked(thresholds, check, start) {
      every rank in 0..result.sections.size {
        if report.is_trusted(slices, thresholds[rank], check) {
          report.are_agreed(slices, rank + 1)
        }
      }
    }
  }

  var gathered = start
  var decoder = Decoder(slices, thresholds.get(gathered.sections.size) else return gathered, check)
  for rank in gathered.sections.size..thresholds.size {
    invariant gathered.sections.size == rank and decoder.slices == slices and decoder.check == check
    invariant every report: Report {
      every other, threshold in thresholds {
        if report.has_thresholds(thresholds)
            and (old start).follows(report)
            and report.is_trusted(slices, threshold, check) {
          if other < rank {
            gathered.sections[other] == report.sections[other]
          } else {
            gathered.follows(report)
          }
        }
      }
    }

    invariant every report: Report {
      every other, threshold in thresholds {
        if report.is_fully_checked(thresholds, check, old start)
            and report.is_trusted(slices, threshold, check) {
          if other < rank {
            report.are_agreed(slices, other + 1)
          } else {
            gathered.is_unanimous(report, slices)
          }
        }
      }
    }

    if decoder.height != thresholds[rank] { decoder = Decoder(slices, thresholds[rank], check) }
    if not gathered.add_section(decoder) { break }
    prove every report: Report {
      if gathered.follows(report) and gathered.is_unanimous(report, slices) {
        report.are_agreed(slices, rank + 1)
      }
    } by {
      sections_are_agreed(gathered, report, slices)
    }
  }

  gathered
}

// Returns false if it had to stop, and then keeps the columns that it did decode.
fn Gathered.add_section(edit self, decoder: Decoder) -> Bool {
  claim @sections.size == old @sections.size + Int(result)
    and (old @sections).is_prefix_of(@sections)
  claim every report: Report {
    if (old self).is_at(report, decoder) { @has_advanced(old self, report, decoder, result) }
  }

  (start, size) = @find_content(decoder) else return false
  while @decoded.size - start < size {
    decreases decoder.slices[0].bytes.size - @columns_done
    invariant every report: Report {
      if (old self).is_at(report, decoder) { @has_advanced(old self, report, decoder, true) }
    }

    if not @add_column(decoder) { return false }
  }

  prove every report: Report {
    if (old self).is_at(report, decoder) {
      @decoded[start..start + size] == report.sections[@sections.size]
    }
  } by {
    has_content(self, report, start)
  }

  @sections.push(@decoded[start..start + size])
  @offset = start + size
  true
}

// Reads the next section's size. Returns the offset of its content, and that size.
fn Gathered.find_content(edit self, decoder: Decoder) -> (Size, Size)? {
  claim @sections == old @sections
  claim if result is some((start, _)) { @offset <= start <= @decoded.size }
  claim every report: Report {
    if (old self).is_at(report, decoder) {
      @has_advanced(old self, report, decoder, result is not none)
        and if result is some((start, size)) {
          size == report.sections[@sections.size].size
            and start + size == start_of(report.sections, @sections.size + 1)
        }
    }
  }

  loop {
    decreases decoder.slices[0].bytes.size - @columns_done
    invariant every report: Report {
      if (old self).is_at(report, decoder) { @has_advanced(old self, report, decoder, true) }
    }

    prove every report: Report {
      if (old self).is_at(report, decoder) { @reads_size(report, @sections.size) }
    } by {
      has_size(self, report, @sections.size)
    }

    var end: Int = @offset
    if leb128.read(@decoded, edit end) is some(size) { return (end, try Size.of(size)) }
    if not @add_column(decoder) { return none }
  }
}

// Returns false if there are no columns left, or the next fails the check.
fn Gathered.add_column(edit self, decoder: Decoder) -> Bool {
  claim @sections == old @sections and @offset == old @offset and @decoded.size >= old @decoded.size
  claim if result {
    old @columns_done < @columns_done <= decoder.slices[0].bytes.size
  }

  claim every report: Report {
    if (old self).is_inside(report, decoder) { @has_advanced(old self, report, decoder, result) }
  }

  prove every report: Report {
    if @is_inside(report, decoder) {
      report.column(@columns_done).size == decoder.height
        and @columns_done < decoder.slices[0].bytes.size
    }
  } by {
    has_column(self, report, decoder)
  }

  if @columns_done >= decoder.slices[0].bytes.size { return false }
  @decoded.extend(decoder.column(@columns_done) else return false)
  @columns_done += 1
  true
}
