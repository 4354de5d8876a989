// Lemmas about where sections and columns lie in the stream.

part of columns

proof fn joins_next(sections: [[u8]], rank: Int) {
  require 0 <= rank < sections.size

  claim joined(sections[..rank + 1])
    == joined(sections[..rank]) + leb128.encoding(sections[rank].size) + sections[rank]
  claim start_of(sections, rank) == joined(sections[..rank]).size
  claim start_of(sections, rank + 1) == joined(sections[..rank + 1]).size
}

proof fn height_in_section(report: Report, rank: Int, offset: Int) {
  require 0 <= rank < report.sections.size, rank < report.thresholds.size
  require start_of(report.sections, rank) <= offset < start_of(report.sections, rank + 1)

  claim report.height_at(offset) == report.thresholds[rank]

  prove every earlier in 0..rank { start_of(report.sections, earlier + 1) <= offset }
}

// ## Spreading

// Whether `encoded` has each message's byte of the first column, then of the second, and so on.
spec fn Report.is_encoded(self, encoded: [u8], columns: Int, messages: PointCount) -> Bool {
  opaque
  every at in 0..columns {
    every index in 0..messages {
      encoded.get(at * messages + index) == coded(@column(at), u8(index))
    }
  }
}

proof fn encodes_column(report: Report, before: [u8], after: [u8], at: Int, messages: PointCount) {
  spec column = report.column(at)

  require at >= 0, before.size == at * messages, report.is_encoded(before, at, messages)
  require after.size == before.size + messages, after[..before.size] == before
  require every index in 0..messages {
    after[before.size + index] == erasure.lagrange(first_points(column.size), column, u8(index))
  }

  claim report.is_encoded(after, at + 1, messages)
}

proof fn is_dealt(report: Report, encoded: [u8], messages: PointCount, slice: Slice) {
  require report.is_encoded(encoded, slice.bytes.size, messages), slice.index < messages
  require report.column_start(slice.bytes.size) >= joined(report.sections).size
  require every at, byte in slice.bytes { encoded.get(at * messages + slice.index) == byte }

  claim report.has_slice(slice)
}

// ## Gathering

// Whether all that has been decoded so far is right, and columns of this height can be trusted.
spec fn Reader.follows(self, report: Report, height: Threshold) -> Bool {
  report.begins_with(@decoded, @columns_done) and report.is_trusted(@slices, height, @checks_spares)
}

spec fn Report.begins_with(self, bytes: [u8], columns: Int) -> Bool {
  opaque
  bytes == @padded(0, @column_start(columns))
}

// Whether this section of the report is the next to be read.
spec fn Reader.is_at(self, report: Report, rank: Int, height: Threshold) -> Bool {
  @follows(report, height)
    and report.has_section(rank, height)
    and @offset == start_of(report.sections, rank)
}

// Whether the next column starts in this section of the report.
spec fn Reader.is_inside(self, report: Report, rank: Int, height: Threshold) -> Bool {
  @follows(report, height)
    and report.has_section(rank, height)
    and start_of(report.sections, rank) <= @decoded.size < start_of(report.sections, rank + 1)
}

// Whether the next varint is the section's size, or else more of the section is still to be
// decoded.
spec fn Reader.reads_size(self, report: Report, rank: Int) -> Bool {
  require 0 <= rank < report.sections.size

  rest = @decoded[@offset..]
  size = report.sections[rank].size
  end = start_of(report.sections, rank + 1)
  if leb128.end(rest, 0) == 0 { return @decoded.size < end }
  leb128.first(rest) == size and @offset + leb128.end(rest, 0) + size == end
}

proof fn section_lies(sections: [[u8]], rank: Int) {
  require 0 <= rank < sections.size

  claim start_of(sections, rank) <= start_of(sections, rank + 1) <= joined(sections).size
  claim joined(sections)[start_of(sections, rank)..start_of(sections, rank + 1)]
    == leb128.encoding(sections[rank].size) + sections[rank]
}

proof fn columns_rise(report: Report, earlier: Int, later: Int) {
  require 0 <= earlier <= later
  decreases later

  claim report.column_start(earlier) <= report.column_start(later)

  if earlier < later { columns_rise(report, earlier, later - 1) }
}

proof fn has_column(reader: Reader, report: Report, rank: Int) {
  require report.begins_with(reader.decoded, reader.columns_done), not reader.slices.is_empty()
  require 0 <= rank < report.sections.size, rank < report.thresholds.size
  require start_of(report.sections, rank)
    <= reader.decoded.size
    < start_of(report.sections, rank + 1)

  claim if report.has_slices(reader.slices) { reader.columns_done < reader.slices[0].bytes.size }
  claim report.height_at(reader.decoded.size) == report.thresholds[rank]

  height_in_section(report, rank, reader.decoded.size)
  columns = reader.slices[0].bytes.size
  if reader.columns_done >= columns { columns_rise(report, columns, reader.columns_done) }
}

proof fn decodes_column(reader: Reader, report: Report, known: [u8], values: [u8], decoded: [u8]) {
  spec start = reader.decoded.size

  require report.begins_with(reader.decoded, reader.columns_done), report.has_slices(reader.slices)
  require report.height_at(start) == known.size, known.size <= reader.slices.size
  require values.size == known.size, decoded.size == known.size
  require known.size == 1 or known.is_prefix_of(reader.slices.map(slice => slice.index))
  require every at, value in values { reader.slices[at].bytes.get(reader.columns_done) == value }
  require every row, byte in decoded { byte == erasure.lagrange(known, values, u8(row)) }

  claim decoded == report.column(reader.columns_done)
  claim dissent(decoded, reader.columns_done, reader.slices) == 0

  column = report.column(reader.columns_done)
  indexes = reader.slices[..known.size].map(slice => slice.index)
  prove every at, index in indexes { values[at] == coded(column, index) }

  prove every row in 0..known.size { decoded[row] == column[row] } by {
    erasure.any_points_recover(column, indexes, values, row)
    if known.size == 1 { erasure.one_point_is_any(known, indexes, values, u8(row)) }
  }
}

// A column that isn't outvoted agrees with as many good slices as it has bytes, and those determine
// it.
proof fn winner_is_right(report: Report, at: Int, slices: [Slice], column: [u8]) {
  require 1 <= column.size <= min(max_points, slices.size), column.size == report.column(at).size
  require have_distinct_indexes(slices), every slice in slices { 0 <= at < slice.bytes.size }
  require report.has_few_impostors(slices, column.size)
  require 2 * dissent(column, at, slices) <= slices.size - column.size

  claim column == report.column(at)

  indexes = witnesses(report, at, slices, column)[..column.size]
  values = indexes.map(index => coded(column, index))
  prove every row, byte in column { byte == report.column(at)[row] } by {
    erasure.any_points_recover(column, indexes, values, row)
    erasure.any_points_recover(report.column(at), indexes, values, row)
  }
}

// The indexes of the good slices that agree with a column.
spec fn witnesses(report: Report, at: Int, slices: [Slice], column: [u8]) -> [u8] {
  require have_distinct_indexes(slices), every slice in slices { 0 <= at < slice.bytes.size }

  claim result.size
    >= slices.size
      - slices.count(slice => not report.has_slice(slice))
      - dissent(column, at, slices)
  claim every index in result { slices.any(slice => slice.index == index) }
  claim every index in result { coded(column, index) == coded(report.column(at), index) }
  claim erasure.are_distinct(result)

  last = slices.last() else return []
  others = witnesses(report, at, slices[..slices.size - 1], column)
  is_witness = report.has_slice(last) and last.bytes[at] == coded(column, last.index)
  if is_witness { others + [last.index] } else { others }
}

proof fn has_content(reader: Reader, report: Report, rank: Int) {
  spec end = start_of(report.sections, rank + 1)

  require report.begins_with(reader.decoded, reader.columns_done), 0 <= rank < report.sections.size
  require reader.offset + report.sections[rank].size == end, end <= reader.decoded.size

  claim reader.decoded[reader.offset..end] == report.sections[rank]

  // The content is the end of the section's part of the stream, after its size.
  section_lies(report.sections, rank)
}

proof fn has_size(reader: Reader, report: Report, rank: Int) {
  require report.begins_with(reader.decoded, reader.columns_done), 0 <= rank < report.sections.size
  require reader.offset == start_of(report.sections, rank), report.sections[rank].size <= 1 << 56

  claim reader.reads_size(report, rank)

  size = report.sections[rank].size
  varint = leb128.encoding(size)
  rest = reader.decoded[reader.offset..]
  section_lies(report.sections, rank)

  // A varint that has only been partly decoded isn't mistaken for a shorter one.
  if rest.size < varint.size {
    varint_goes_on(size)
    has_no_end(rest, 0)
  }
}

proof fn varint_goes_on(number: Int) {
  require number >= 0
  decreases number

  claim every at in 0..leb128.encoding(number).size - 1 { leb128.encoding(number)[at] >= 128 }

  if number >= 128 { varint_goes_on(number / 128) }
}

proof fn has_no_end(bytes: [u8], from: Int) {
  require 0 <= from <= bytes.size, every byte in bytes { byte >= 128 }
  decreases bytes.size - from

  claim leb128.end(bytes, from) == 0

  if from < bytes.size { has_no_end(bytes, from + 1) }
}
