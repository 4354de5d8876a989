// Lemmas for the proofs that `parse` undoes `write` and refuses all else, and on a header's size.

part of message

// Whether these are the message's fixed-width fields, and the slice follows them.
spec fn Message.ends_header_with(self, index: Int, fingerprint: Int, bits_left: Int) -> Bool {
  index == @slice.index
    and fingerprint == @edition.fingerprint
    and bits_left == 8 * @slice.bytes.size
}

proof fn header_and_slice(message: Message, header: [u8]) {
  spec edition = message.edition

  require unpacked(header) == packing.padded(
    codes_from(edition.numbers(), 0)
      + bits_of(message.slice.index, index_bits(edition.message_count))
      + bits_of(u64(edition.fingerprint), fingerprint_bits)
  )

  claim message.is_written_as(header + message.slice.bytes)

  packing.unpacks_in_parts(header, message.slice.bytes)
}

// The bits that each of the header's three readers passes over.
spec fn label_codes(label: Label, message_count: PointCount) -> [Bool] {
  opaque
  code_of(label.report) + code_of(label.revision) + code_of(u32(message_count - 1))
}

spec fn threshold_codes(thresholds: [Threshold], message_count: PointCount) -> [Bool] {
  opaque
  code_of(u32.of(thresholds.size - 1) else 0) + gap_codes(thresholds.reversed(), message_count)
}

spec fn fixed_fields(
  index: u8,
  fingerprint: Fingerprint,
  message_count: PointCount,
  start: Int,
) -> [Bool] {
  opaque
  bits_of(index, index_bits(message_count))
    + bits_of(u64(fingerprint), fingerprint_bits)
    + bits_of(0, (-start - index_bits(message_count) - fingerprint_bits).floor_mod(8))
}

// `falling` has the last section's threshold first.
spec fn gap_codes(falling: [Threshold], message_count: PointCount) -> [Bool] {
  decreases falling.size

  lowest = falling.last() else return []
  higher = falling[..falling.size - 1]
  gap_codes(higher, message_count)
    + code_of(u32(max((higher.last() else message_count) - lowest, 0)))
}

proof fn gaps_are_numbers(edition: Edition, done: Int) {
  require 0 <= done <= edition.thresholds.size
  decreases done

  claim codes_from(edition.numbers(), leading_count)
    == gap_codes(edition.thresholds.reversed()[..done], edition.message_count)
      + codes_from(edition.numbers(), leading_count + done)

  if done > 0 { gaps_are_numbers(edition, done - 1) }
}

proof fn codes_are_numbers(edition: Edition) {
  claim codes_from(edition.numbers(), 0)
    == label_codes(edition.label, edition.message_count)
      + threshold_codes(edition.thresholds, edition.message_count)

  gaps_are_numbers(edition, edition.thresholds.size)
}

// `end` is where the header ends, in bits.
proof fn fields_make_message(message: Message, bytes: [u8], end: Int) {
  spec edition = message.edition
  spec codes = label_codes(edition.label, edition.message_count)
    + threshold_codes(edition.thresholds, edition.message_count)

  require 0 <= end <= 8 * bytes.size, end % 8 == 0, message.slice.bytes == bytes[end / 8..]
  require unpacked(bytes)
    == codes
      + fixed_fields(message.slice.index, edition.fingerprint, edition.message_count, codes.size)
      + unpacked(bytes)[end..]

  claim message.is_written_as(bytes)

  codes_are_numbers(edition)
  packing.unpacks_in_parts(bytes[..end / 8], bytes[end / 8..])
}

pub proof fn has_one_writing(message: Message, bytes: [u8]) {
  require message.is_written_as(bytes)

  claim every other: List<u8> {
    if message.is_written_as(other) { other == bytes }
  }

  prove every other: List<u8> {
    if message.is_written_as(other) { other == bytes }
  } by {
    packing.same_bits_are_same_bytes(other, bytes)
  }
}

// The numbers whose codes are in `impossible_start`.
const impossible_numbers: [u32; 5] = [0, 0, 0, 0, 1]

// Whether these bits begin with the codes of all but the first `done` of them.
spec fn is_impossible_from(rest: [Bool], done: Int) -> Bool {
  opaque
  codes_from(impossible_numbers, done).is_prefix_of(rest)
}

proof fn starts_impossibly(bytes: [u8]) {
  claim if bytes.first() == impossible_start { is_impossible_from(unpacked(bytes), 0) }

  // These are the byte's first seven bits.
  prove code_of(0) == [true] and code_of(1) == [false, true, false]
  prove codes_from(impossible_numbers, 0) == [true, true, true, true, false, true, false]
}

pub proof fn header_is_short(edition: Edition) {
  claim if edition.thresholds.size <= 50 { edition.header_size() <= 81 }

  gaps_are_short(edition, edition.thresholds.size)
  numbers = edition.numbers()
  prove codes_from(numbers, 0).size <= 4 * 65 + codes_from(numbers, 4).size
}

// A gap's code has at most two more bits than the gap, and the gaps can't add up to much.
proof fn gaps_are_short(edition: Edition, count: Int) {
  require 0 <= count <= edition.thresholds.size
  decreases count

  claim codes_from(edition.numbers(), leading_count + edition.thresholds.size - count).size
    < 2 * count + (edition.thresholds.get(count) else edition.message_count)

  if count > 0 { gaps_are_short(edition, count - 1) }
}
