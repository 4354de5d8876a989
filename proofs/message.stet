// Lemmas for the proofs that `parse` undoes `write` and refuses a request, and on a header's size.

part of message

// Whether these are the message's fixed-width fields, and the slice follows them.
spec fn Message.ends_header_with(self, index: Int, fingerprint: Int, bits_left: Int) -> Bool {
  index == @slice.index
    and fingerprint == @edition.fingerprint
    and bits_left == 8 * @slice.bytes.size
}

proof fn header_and_slice(message: Message, header: [u8]) {
  spec edition = message.edition

  require unpacked(header) == packing.padded(
    codes_from(edition.numbers(), 0)
      + bits_of(message.slice.index, index_bits(edition.message_count))
      + bits_of(u64(edition.fingerprint), fingerprint_bits)
  )

  claim message.is_written_as(header + message.slice.bytes)

  packing.unpacks_in_parts(header, message.slice.bytes)
}

// The numbers whose codes are in `impossible_start`.
const impossible_numbers: [u32; 5] = [0, 0, 0, 0, 1]

// Whether these bits begin with the codes of all but the first `done` of them.
spec fn is_impossible_from(rest: [Bool], done: Int) -> Bool {
  opaque
  codes_from(impossible_numbers, done).is_prefix_of(rest)
}

pub proof fn header_is_short(edition: Edition) {
  claim if edition.thresholds.size <= 50 { edition.header_size() <= 81 }

  gaps_are_short(edition, edition.thresholds.size)
  numbers = edition.numbers()
  prove codes_from(numbers, 0).size <= 4 * 65 + codes_from(numbers, 4).size
}

// A gap's code has at most two more bits than the gap, and the gaps can't add up to much.
proof fn gaps_are_short(edition: Edition, count: Int) {
  require 0 <= count <= edition.thresholds.size
  decreases count

  claim codes_from(edition.numbers(), leading_count + edition.thresholds.size - count).size
    < 2 * count + (edition.thresholds.get(count) else edition.message_count)

  if count > 0 { gaps_are_short(edition, count - 1) }
}
