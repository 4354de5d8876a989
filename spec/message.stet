// A message's bytes, as the claims describe them.

part of message

pub spec fn Message.is_written_as(self, bytes: [u8]) -> Bool {
  opaque
  unpacked(bytes) == @bits_from(0)
    and @slice.bytes.size <= bytes.size
    and bytes[bytes.size - @slice.bytes.size..] == @slice.bytes
}

// All that follows the header's first `done` numbers.
spec fn Message.bits_from(self, done: Int) -> [Bool] {
  opaque
  codes_from(@edition.numbers(), done) + @bits_after_numbers()
}

spec fn Message.bits_after_numbers(self) -> [Bool] {
  opaque
  padding = (-bit_count(@edition.numbers(), @edition.message_count)).floor_mod(8)
  bits_of(@slice.index, index_bits(@edition.message_count))
    + bits_of(u64(@edition.fingerprint), fingerprint_bits)
    + bits_of(0, padding)
    + unpacked(@slice.bytes)
}

// The size of a header, before it's padded.
spec fn bit_count(numbers: [u32], message_count: PointCount) -> Int {
  codes_from(numbers, 0).size + index_bits(message_count) + fingerprint_bits
}

spec fn codes_from(numbers: [u32], done: Int) -> [Bool] {
  decreases numbers.size - done

  number = numbers.get(done) else return []
  code_of(number) + codes_from(numbers, done + 1)
}

spec fn Edition.numbers(self) -> [u32] { numbers_of(@label, @message_count, @thresholds) }

spec fn numbers_of(label: Label, message_count: PointCount, thresholds: [Threshold]) -> [u32] {
  [label.report, label.revision, u32(message_count - 1), u32.of(thresholds.size - 1) else 0]
    + range_list(0, thresholds.size)
      .map(done => gap(message_count, thresholds, thresholds.size - 1 - done))
}

// How far a section's threshold is below the next one's.
spec fn gap(message_count: PointCount, thresholds: [Threshold], rank: Int) -> u32 {
  u32(
    max(
      (thresholds.get(rank + 1) else message_count) - (thresholds.get(rank) else message_count),
      0,
    )
  )
}
