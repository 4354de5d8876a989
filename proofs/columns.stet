// Lemmas about where sections and columns lie in the stream.

part of columns

proof fn joins_next(sections: [[u8]], rank: Int) {
  require 0 <= rank < sections.size

  claim joined(sections[..rank + 1])
    == joined(sections[..rank]) + leb128.encoding(sections[rank].size) + sections[rank]
  claim start_of(sections, rank) == joined(sections[..rank]).size
  claim start_of(sections, rank + 1) == joined(sections[..rank + 1]).size
}

proof fn starts_rise(sections: [[u8]], earlier: Int, later: Int) {
  require 0 <= earlier <= later <= sections.size
  decreases later

  claim start_of(sections, earlier) <= start_of(sections, later)

  if earlier == later { return }
  starts_rise(sections, earlier, later - 1)
  joins_next(sections, later - 1)
}

proof fn height_in_section(report: Report, rank: Int, offset: Int) {
  require 0 <= rank < report.sections.size, rank < report.thresholds.size
  require start_of(report.sections, rank) <= offset < start_of(report.sections, rank + 1)

  claim report.height_at(offset) == report.thresholds[rank]

  prove every earlier in 0..rank { start_of(report.sections, earlier + 1) <= offset } by {
    starts_rise(report.sections, earlier + 1, rank)
  }
}

// ## Spreading

// Whether `encoded` has each message's byte of the first column, then of the second, and so on.
spec fn Report.is_encoded(self, encoded: [u8], columns: Int, messages: PointCount) -> Bool {
  opaque
  every at in 0..columns {
    every index in 0..messages {
      encoded.get(at * messages + index) == coded(@column(at), u8(index))
    }
  }
}

proof fn encodes_column(report: Report, before: [u8], after: [u8], at: Int, messages: PointCount) {
  spec column = report.column(at)

  require at >= 0, before.size == at * messages, report.is_encoded(before, at, messages)
  require after.size == before.size + messages, after[..before.size] == before
  require every index in 0..messages {
    after[before.size + index] == erasure.lagrange(first_points(column.size), column, u8(index))
  }

  claim report.is_encoded(after, at + 1, messages)

  prove every index in 0..messages { after[before.size + index] == coded(column, u8(index)) } by {
    unfold coded(column, u8(index))
  }
}

proof fn is_dealt(report: Report, encoded: [u8], messages: PointCount, slice: Slice) {
  require report.is_encoded(encoded, slice.bytes.size, messages), slice.index < messages
  require report.column_start(slice.bytes.size) >= joined(report.sections).size
  require every at, byte in slice.bytes { encoded.get(at * messages + slice.index) == byte }

  claim report.has_slice(slice)
}
