// Lemmas about where sections and columns lie in the stream.

part of columns

proof fn joins_next(sections: [[u8]], rank: Int) {
  require 0 <= rank < sections.size

  claim joined(sections[..rank + 1])
    == joined(sections[..rank]) + leb128.encoding(sections[rank].size) + sections[rank]
  claim start_of(sections, rank) == joined(sections[..rank]).size
  claim start_of(sections, rank + 1) == joined(sections[..rank + 1]).size
}

proof fn height_in_section(report: Report, rank: Int, offset: Int) {
  require 0 <= rank < report.sections.size, rank < report.thresholds.size
  require start_of(report.sections, rank) <= offset < start_of(report.sections, rank + 1)

  claim report.height_at(offset) == report.thresholds[rank]

  prove every earlier in 0..rank { start_of(report.sections, earlier + 1) <= offset }
}

// ## Spreading

// Whether `encoded` has each message's byte of the first column, then of the second, and so on.
spec fn Report.is_encoded(self, encoded: [u8], columns: Int, messages: PointCount) -> Bool {
  opaque
  every at in 0..columns {
    every index in 0..messages {
      encoded.get(at * messages + index) == coded(@column(at), u8(index))
    }
  }
}

proof fn encodes_column(report: Report, before: [u8], after: [u8], at: Int, messages: PointCount) {
  spec column = report.column(at)

  require at >= 0, before.size == at * messages, report.is_encoded(before, at, messages)
  require after.size == before.size + messages, after[..before.size] == before
  require every index in 0..messages {
    after[before.size + index] == erasure.lagrange(first_points(column.size), column, u8(index))
  }

  claim report.is_encoded(after, at + 1, messages)
}

proof fn is_dealt(report: Report, encoded: [u8], messages: PointCount, slice: Slice) {
  require report.is_encoded(encoded, slice.bytes.size, messages), slice.index < messages
  require report.column_start(slice.bytes.size) >= joined(report.sections).size
  require every at, byte in slice.bytes { encoded.get(at * messages + slice.index) == byte }

  claim report.has_slice(slice)
}

// ## Gathering

// Whether the report's next section has the decoder's height, and can't be misread by it.
spec fn Gathered.is_at(self, report: Report, decoder: Decoder) -> Bool {
  @follows(report)
    and report.has_section(@sections.size, decoder.height)
    and report.is_trusted(decoder.slices, decoder.height, decoder.check)
}

// Whether the next column starts in that section too.
spec fn Gathered.is_inside(self, report: Report, decoder: Decoder) -> Bool {
  @is_at(report, decoder) and @decoded.size < start_of(report.sections, @sections.size + 1)
}

// Whether a step decoded nothing wrong, only stopped short for a bad slice, and passed over none if
// it checked all the spares.
spec fn Gathered.has_advanced(
  self,
  before: Gathered,
  report: Report,
  decoder: Decoder,
  is_done: Bool,
) -> Bool {
  @follows(report)
    and (is_done or report.is_disputed(decoder.slices, @columns_done, decoder.height))
    and if decoder.check is :all_spares and before.is_unanimous(report, decoder.slices) {
      @is_unanimous(report, decoder.slices)
    }
}

spec fn Gathered.is_unanimous(self, report: Report, slices: [Slice]) -> Bool {
  every at in 0..@columns_done { report.is_agreed(slices, at) }
}

proof fn sections_are_agreed(gathered: Gathered, report: Report, slices: [Slice]) {
  require gathered.follows(report), gathered.is_unanimous(report, slices)

  claim report.are_agreed(slices, gathered.sections.size)

  prove every at: Size {
    if at >= gathered.columns_done { report.column_start(at) >= gathered.offset }
  }
}

// Whether the next varint is the section's size, or else more of the section is still to be
// decoded.
spec fn Gathered.reads_size(self, report: Report, rank: Int) -> Bool {
  require 0 <= rank < report.sections.size

  rest = @decoded[@offset..]
  size = report.sections[rank].size
  end = start_of(report.sections, rank + 1)
  if leb128.end(rest, 0) == 0 { return @decoded.size < end }
  leb128.first(rest) == size and @offset + leb128.end(rest, 0) + size == end
}

proof fn section_lies(sections: [[u8]], rank: Int) {
  require 0 <= rank < sections.size

  claim start_of(sections, rank) <= start_of(sections, rank + 1) <= joined(sections).size
  claim joined(sections)[start_of(sections, rank)..start_of(sections, rank + 1)]
    == leb128.encoding(sections[rank].size) + sections[rank]
}

proof fn columns_rise(report: Report, earlier: Int, later: Int) {
  require 0 <= earlier <= later
  decreases later

  claim report.column_start(earlier) <= report.column_start(later)

  if earlier < later { columns_rise(report, earlier, later - 1) }
}

proof fn has_column(gathered: Gathered, report: Report, decoder: Decoder) {
  require gathered.is_inside(report, decoder)

  claim gathered.columns_done < decoder.slices[0].bytes.size
  claim report.column(gathered.columns_done).size == decoder.height

  height_in_section(report, gathered.sections.size, gathered.decoded.size)
  prove any slice in decoder.slices { report.has_slice(slice) }
  columns = decoder.slices[0].bytes.size
  if gathered.columns_done >= columns { columns_rise(report, columns, gathered.columns_done) }
}

proof fn has_content(gathered: Gathered, report: Report, start: Int) {
  spec rank = gathered.sections.size
  spec end = start_of(report.sections, rank + 1)

  require gathered.follows(report), rank < report.sections.size
  require start + report.sections[rank].size == end, end <= gathered.decoded.size

  claim gathered.decoded[start..end] == report.sections[rank]

  // The content is the end of the section's part of the stream, after its size.
  section_lies(report.sections, rank)
}

proof fn has_size(gathered: Gathered, report: Report, rank: Int) {
  require report.begins_with(gathered.decoded, gathered.columns_done),
    0 <= rank < report.sections.size
  require gathered.offset == start_of(report.sections, rank), report.sections[rank].size <= 1 << 56

  claim gathered.reads_size(report, rank)

  size = report.sections[rank].size
  varint = leb128.encoding(size)
  rest = gathered.decoded[gathered.offset..]
  section_lies(report.sections, rank)

  // A varint that has only been partly decoded isn't mistaken for a shorter one.
  if rest.size < varint.size {
    varint_goes_on(size)
    has_no_end(rest, 0)
  }
}

proof fn varint_goes_on(number: Int) {
  require number >= 0
  decreases number

  claim every at in 0..leb128.encoding(number).size - 1 { leb128.encoding(number)[at] >= 128 }

  if number >= 128 { varint_goes_on(number / 128) }
}

proof fn has_no_end(bytes: [u8], from: Int) {
  require 0 <= from <= bytes.size, every byte in bytes { byte >= 128 }
  decreases bytes.size - from

  claim leb128.end(bytes, from) == 0

  if from < bytes.size { has_no_end(bytes, from + 1) }
}
