// Turns a report's sections into a slice for each message, and back.
//
// The sections are joined into one stream, each after its size as a varint. The stream is cut into
// columns, and a column of k bytes is encoded as one byte of every slice, so that any k slices give
// it back. A column's height is the threshold of the section that it starts in.
//
// Where a section ends partway down a column, the next one fills the rest. That can't hold up
// either of them, since thresholds never fall. So only the very last column is padded.

part spec/columns, proofs/columns

import leb128
import ./erasure { Encoder, Interpolator, PointCount, coded, first_points, max_points }

// How many messages it takes to recover a section.
pub type Threshold = PointCount

// A report's sections, joined. `ends` has the offset at which each one ends.
pub type Stream {
  pub readonly bytes: List<u8>,
  pub readonly ends: List<Size>,
  pub readonly sections: ProofOnly<List<List<u8>>>,
}
  claim every end in @ends { end <= @bytes.size }
  claim @bytes == joined(@sections) and @ends.size == @sections.size
  claim every rank, end in @ends { end == start_of(@sections, rank + 1) }

// What one message carries: a byte of each column.
pub data Slice { index: u8, bytes: List<u8> }

pub spec fn have_distinct_indexes(slices: [Slice]) -> Bool {
  every at, slice in slices {
    every earlier in 0..at { slices[earlier].index != slice.index }
  }
}

pub fn Stream.new(sections: [[u8]]) -> Stream {
  claim result.ends.size == sections.size and result.sections == sections

  var bytes = List<u8>(), ends = List<Size>()
  for done, section in sections {
    leb128.put(edit bytes, u64(section.size))
    bytes.extend(section)
    ends.push(bytes.size)
    proof joins_next(sections, done)
  }

  Stream { bytes, ends, sections: proof_only(sections) }
}

// Returns the number of columns, which is the size of each slice.
pub fn count(ends: [Size], thresholds: [Threshold]) -> Size {
  require ends.size == thresholds.size

  var columns = 0, covered = 0
  for rank, end in ends {
    invariant 0 <= columns <= covered < (1 << 56) + max_points and columns <= 1 << 56

    added = max(end - covered, 0).ceil_div(thresholds[rank])
    columns += added
    covered += added * thresholds[rank]
  }

  columns
}

pub fn spread(stream: Stream, thresholds: [Threshold], message_count: PointCount) -> List<Slice> {
  require thresholds.size == stream.ends.size

  claim result.size == message_count
  claim every slice in result { slice.bytes.size == count(stream.ends, thresholds) }

  spec report = Report { sections: stream.sections, thresholds }
  claim every index, slice in result { slice.index == index and report.has_slice(slice) }

  points = List.filled_by(max_points, point => u8(point))
  var padded = copy stream.bytes
  padded.grow_by(max_points, 0)
  prove padded == report.padded(0, stream.bytes.size + max_points)

  // This gets the first column's byte for each message, then the second column's, and so on.
  var encoded = List<u8>(), covered = 0
  var encoder = Interpolator([0], message_count)
  spec var columns = 0
  for rank, end in stream.ends {
    invariant covered == count.given(stream.ends, thresholds).after(rank).covered
    invariant columns == count.given(stream.ends, thresholds).after(rank).columns
    invariant columns >= 0 and encoded.size == columns * message_count
    invariant encoder.wanted_count == message_count
    invariant encoder.known == first_points(encoder.known_count)
    invariant covered == report.column_start(columns) and covered >= start_of(stream.sections, rank)
    invariant report.is_encoded(encoded, columns, message_count)

    height = thresholds[rank]
    spec covered_before = covered
    spec columns_before = columns
    for done in 0..max(end - covered, 0).ceil_div(height) {
      invariant covered == covered_before + done * height and columns == columns_before + done
      invariant encoded.size == columns * message_count
      invariant encoder.wanted_count == message_count
      invariant encoder.known == first_points(encoder.known_count)
      invariant covered == report.column_start(columns)
      invariant report.is_encoded(encoded, columns, message_count)

      prove covered < end
      proof height_in_section(report, rank, covered)
      prove padded[covered..covered + height] == report.column(columns) by {
        unfold report.column(columns)
      }

      spec before = encoded

      if encoder.known_count != height { encoder = Interpolator(points[..height], message_count) }
      prove encoder.known == first_points(height)
      encoder.append(padded[covered..covered + height], edit encoded)
      covered += height
      proof encodes_column(report, before, encoded, columns, message_count)
      spec columns += 1
    }
  }

  prove report.column_start(columns) >= stream.bytes.size
  prove encoded.size / message_count == columns
  slices = List.filled_by(message_count, index => Slice {
    index: u8(index),
    bytes: List.filled_by(encoded.size / message_count, at => encoded[at * message_count + index]),
  })

  prove every slice in slices { report.has_slice(slice) } by {
    is_dealt(report, encoded, message_count, slice)
  }

  slices
}

// Returns a section for each threshold, which may be just the first few of the report's. Returns
// none if a section claims to be longer than the slices have room for, or if `checks_spares` and
// most of a column's spare slices contradict it.
pub fn gather(
  slices: [Slice],
  thresholds: [Threshold],
  checks_spares: Bool = true,
) -> List<List<u8>>? {
  proved require thresholds.all(threshold => threshold <= slices.size)
  proved require slices.all(slice => slice.bytes.size == slices[0].bytes.size)
  proved require have_distinct_indexes(slices)

  claim if result is some(sections) { sections.size == thresholds.size }

  // Undamaged slices give back the report's sections exactly.
  claim every report: Report {
    if report.has_slices(slices) and report.has_thresholds(thresholds) {
      result is some(sections) and sections == report.sections[..thresholds.size]
    }
  }

  // A few bad ones may stop a section from being returned, but can't change it.
  claim every report: Report {
    if report.has_thresholds(thresholds) and result is some(sections) {
      report.has_trusted(sections, slices, thresholds, checks_spares)
    }
  }

  var reader = Reader { slices, checks_spares, decoder: Interpolator([0], 1), encoder: Encoder() }
  var sections = List<List<u8>>()
  for rank, threshold in thresholds {
    invariant sections.size == rank
    invariant every report: Report {
      if report.has_thresholds(thresholds) {
        report.has_trusted(sections, slices, thresholds, checks_spares)
      }
    }

    invariant every report: Report {
      if report.has_thresholds(thresholds)
          and every done in 0..rank { report.is_trusted(slices, thresholds[done], checks_spares) } {
        report.begins_with(reader.decoded, reader.columns_done)
          and reader.offset == start_of(report.sections, rank)
      }
    }

    sections.push(try reader.section(threshold, proof_only(rank)))
  }

  sections
}

// Reads the stream, and decodes each column only when it's reached, since that's when its height is
// known.
type Reader {
  slices: [Slice],
  checks_spares: Bool,
  decoder: Interpolator,
  encoder: Encoder,
  columns_done: Size = 0,
  decoded: List<u8> = [],
  offset: Size = 0,
}
  claim every slice in @slices { slice.bytes.size == @slices[0].bytes.size }
  claim have_distinct_indexes(@slices) and @offset <= @decoded.size

  // The decoder is never stale. Every message has the same byte of a column of height 1, so any
  // point will do for those.
  claim @decoder.wanted_count == @decoder.known_count
  claim @decoder.known_count == 1 or @decoder.known.is_prefix_of(@slices.map(slice => slice.index))

// Here and below, `rank` tells the proofs which section is being read.
fn Reader.section(edit self, height: Threshold, rank: ProofOnly<Size>) -> List<u8>? {
  require height <= @slices.size

  claim @slices == old @slices and @checks_spares == old @checks_spares
  claim every report: Report {
    if (old self).is_at(report, rank, height) {
      if result is some(section) {
        section == report.sections[rank]
          and @follows(report, height)
          and @offset == start_of(report.sections, rank + 1)
      } else {
        not report.has_slices(@slices)
      }
    }
  }

  size = try @section_size(height, rank)
  while @decoded.size - @offset < size {
    decreases @slices[0].bytes.size - @columns_done
    invariant every report: Report {
      if (old self).is_at(report, rank, height) {
        @follows(report, height)
          and size == report.sections[rank].size
          and @offset + size == start_of(report.sections, rank + 1)
          and @offset >= start_of(report.sections, rank)
      }
    }

    if not @decode_column(height, rank) { return none }
  }

  prove every report: Report {
    if (old self).is_at(report, rank, height) {
      @decoded[@offset..@offset + size] == report.sections[rank]
    }
  } by {
    has_content(self, report, rank)
  }

  @offset += size
  copy @decoded[@offset - size..@offset]
}

fn Reader.section_size(edit self, height: Threshold, rank: ProofOnly<Size>) -> Size? {
  require height <= @slices.size

  claim @slices == old @slices and @checks_spares == old @checks_spares and @offset >= old @offset
  claim every report: Report {
    if (old self).is_at(report, rank, height) {
      if result is some(size) {
        size == report.sections[rank].size
          and @follows(report, height)
          and @offset + size == start_of(report.sections, rank + 1)
      } else {
        not report.has_slices(@slices)
      }
    }
  }

  loop {
    decreases @slices[0].bytes.size - @columns_done
    invariant every report: Report {
      if (old self).is_at(report, rank, height) { @follows(report, height) }
    }

    prove every report: Report {
      if (old self).is_at(report, rank, height) { @reads_size(report, rank) }
    } by {
      has_size(self, report, rank)
    }

    var end: Int = @offset
    if leb128.read(@decoded, edit end) is some(size) {
      @offset = end
      return Size.of(size)
    }

    if not @decode_column(height, rank) { return none }
  }
}

// Returns false if there are no columns left, or the next is outvoted.
fn Reader.decode_column(edit self, height: Threshold, rank: ProofOnly<Size>) -> Bool {
  require height <= @slices.size

  claim @slices == old @slices and @checks_spares == old @checks_spares and @offset == old @offset
  claim if result { old @columns_done < @columns_done <= @slices[0].bytes.size }
  claim every report: Report {
    if (old self).is_inside(report, rank, height) {
      if result { @follows(report, height) } else { not report.has_slices(@slices) }
    }
  }

  prove every report: Report {
    if @is_inside(report, rank, height) {
      report.height_at(@decoded.size) == height
        and if report.has_slices(@slices) { @columns_done < @slices[0].bytes.size }
    }
  } by {
    has_column(self, report, rank)
  }

  used = @slices[..height]
  if @columns_done >= used[0].bytes.size { return false }
  if @decoder.known_count != height {
    @decoder = Interpolator(used.map(slice => slice.index), height)
  }

  var values = [u8(0); max_points], column = List<u8>()
  for at, slice in used { values[at] = slice.bytes[@columns_done] }
  @decoder.append(values[..height], edit column)
  prove every report: Report {
    if (old self).is_inside(report, rank, height) and report.has_slices(@slices) {
      column == report.column(@columns_done) and dissent(column, @columns_done, @slices) == 0
    }
  } by {
    decodes_column(old self, report, @decoder.known, values[..height], column)
  }

  if @checks_spares and is_outvoted(column, @columns_done, @slices, edit @encoder) { return false }
  prove every report: Report {
    if (old self).is_inside(report, rank, height) and not report.has_slices(@slices) {
      column == report.column(@columns_done)
    }
  } by {
    winner_is_right(report, @columns_done, @slices, column)
  }

  @decoded.extend(column)
  @columns_done += 1
  true
}

// Whether most of the spare slices contradict a column. The ones that it was decoded from can't.
//
// If one of those was bad, every good spare contradicts it. If just a spare is bad, the others
// overrule it, so that it can't take away a section that was read correctly.
fn is_outvoted(column: [u8], at: Size, slices: [Slice], edit encoder: Encoder) -> Bool {
  require 1 <= column.size <= max_points
  proved require every slice in slices { at < slice.bytes.size }

  claim result == (2 * dissent(column, at, slices) > slices.size - column.size)

  expected = encoder.encode(column)
  2 * slices.count(slice => slice.bytes[at] != expected[slice.index]) > slices.size - column.size
}
