// The layout of the stream and its columns, as the claims describe it.

part of columns

pub spec fn joined(sections: [[u8]]) -> [u8] {
  opaque
  sections.flat_map(section => leb128.encoding(section.size) + section)
}

// The offset in the stream at which a section's size is written.
spec fn start_of(sections: [[u8]], rank: Int) -> Int {
  opaque

  claim result >= 0

  joined(sections[..min(max(rank, 0), sections.size)]).size
}

// What the sender spread. The receiver's claims are about every one that its slices could be from.
pub spec data Report { sections: List<List<u8>>, thresholds: List<Threshold> }

// Whether this is the slice of one of the report's messages, and not of a bad text.
pub spec fn Report.has_slice(self, slice: Slice) -> Bool {
  opaque
  @column_start(slice.bytes.size) >= joined(@sections).size
    and every at, byte in slice.bytes { byte == coded(@column(at), slice.index) }
}

pub spec fn Report.column(self, at: Int) -> [u8] {
  opaque
  @padded(@column_start(at), @column_start(at + 1))
}

spec fn Report.column_start(self, at: Int) -> Int {
  decreases at
  claim result >= 0

  if at <= 0 { return 0 }
  previous = @column_start(at - 1)
  previous + @height_at(previous)
}

// The threshold of the section that an offset is in.
spec fn Report.height_at(self, offset: Int) -> Threshold {
  opaque
  rank = range_list(0, @sections.size).find_where(rank => offset < start_of(@sections, rank + 1))
    else return 1
  @thresholds.get(rank) else 1
}

// Part of the stream, with zeros past its end.
spec fn Report.padded(self, from: Int, to: Int) -> [u8] {
  range_list(from, to).map(offset => joined(@sections).get(offset) else 0)
}

// Whether these thresholds are the report's first few.
pub spec fn Report.has_thresholds(self, thresholds: [Threshold]) -> Bool {
  thresholds.size <= @sections.size
    and every rank, threshold in thresholds { @has_section(rank, threshold) }
}

pub spec fn Report.has_slices(self, slices: [Slice]) -> Bool {
  every slice in slices { @has_slice(slice) }
}

// How many of these slices aren't the report's, and so came in bad texts.
pub spec fn Report.bad_text_count(self, slices: [Slice]) -> Int {
  slices.count(slice => not @has_slice(slice))
}

// Whether `sections` has each of the report's whose threshold is no higher than this.
pub spec fn Report.has_exactly(self, sections: [List<u8>], highest: Int) -> Bool {
  every rank, threshold in @thresholds {
    if threshold <= highest {
      rank < min(sections.size, @sections.size) and sections[rank] == @sections[rank]
    }
  }
}

// Whether the slices that aren't the report's are at most half as many, rounded up, as those that
// this threshold has to spare. So one spare slice allows for one bad one, wherever it is.
pub spec fn Report.has_few_bad_texts(self, slices: [Slice], threshold: Int) -> Bool {
  2 * @bad_text_count(slices) <= slices.size - threshold + 1
}

// Whether each of these sections is the report's, unless it has more than a few bad slices.
pub spec fn Report.is_unchanged_by_few(self, sections: [List<u8>], slices: [Slice]) -> Bool {
  sections.size <= min(@sections.size, @thresholds.size) and every rank, section in sections {
    if @has_few_bad_texts(slices, @thresholds[rank]) { section == @sections[rank] }
  }
}

spec fn Report.has_section(self, rank: Int, threshold: Threshold) -> Bool {
  0 <= rank < @sections.size
    and @sections[rank].size <= 1 << 56
    and @thresholds.get(rank) == threshold
}

// Whether a section with this threshold can't be misread from these slices.
pub spec fn Report.is_trusted(self, slices: [Slice], threshold: Int, check: Check) -> Bool {
  match check {
    :no_spares => @bad_text_count(slices) == 0
    :first_spare => @bad_text_count(slices) <= min(slices.size - threshold, 1)
    :most_spares => @has_few_bad_texts(slices, threshold)
    :all_spares => @bad_text_count(slices) <= slices.size - threshold
  }
}

// Whether each of these slices has the right byte of one column.
pub spec fn Report.is_agreed(self, slices: [Slice], at: Int) -> Bool {
  every slice in slices { slice.bytes.get(at) == coded(@column(at), slice.index) }
}

// The same for each column that holds any of the first `count` sections.
pub spec fn Report.are_agreed(self, slices: [Slice], count: Int) -> Bool {
  opaque
  every at: Size {
    if @column_start(at) < start_of(@sections, count) { @is_agreed(slices, at) }
  }
}

// Whether a slice is wrong in a section that has two to spare.
pub spec fn Report.shows_bad_text(self, slices: [Slice]) -> Bool {
  any rank, threshold in @thresholds {
    threshold + 2 <= slices.size and not @are_agreed(slices, rank + 1)
  }
}

// Whether the slices have a column of this height here, and one of them has it wrong.
pub spec fn Report.is_disputed(self, slices: [Slice], at: Int, height: Int) -> Bool {
  @column(at).size == height
    and (every slice in slices { 0 <= at < slice.bytes.size })
    and not @is_agreed(slices, at)
}

// Whether these could be different messages' slices of one report.
pub spec fn belong_together(slices: [Slice]) -> Bool {
  have_distinct_indexes(slices)
    and every slice in slices { slice.bytes.size == slices[0].bytes.size }
}

// Whether these thresholds are in order, and these slices could be read up to the last of them.
pub spec fn are_enough(slices: [Slice], thresholds: [Threshold]) -> Bool {
  belong_together(slices) and every rank, threshold in thresholds {
    threshold <= slices.size and every earlier in 0..rank { thresholds[earlier] <= threshold }
  }
}

// Whether `gather` would check the report's columns against all their spares, from the first on.
pub spec fn Report.is_fully_checked(
  self,
  thresholds: [Threshold],
  check: Check,
  start: Gathered,
) -> Bool {
  @has_thresholds(thresholds)
    and check is :all_spares
    and start.follows(self)
    and start.columns_done == 0
}

// Whether all that has been decoded so far is right.
pub spec fn Gathered.follows(self, report: Report) -> Bool {
  @sections.is_prefix_of(report.sections)
    and report.begins_with(@decoded, @columns_done)
    and @offset == start_of(report.sections, @sections.size)
}

spec fn Report.begins_with(self, bytes: [u8], columns: Int) -> Bool {
  opaque
  bytes == @padded(0, @column_start(columns))
}
