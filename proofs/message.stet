// Lemmas for the proofs that `parse` undoes `write`, and that it refuses a request.

part of message

// Whether these are the message's fixed-width fields, and the slice follows them.
spec fn Message.ends_header_with(self, index: Int, fingerprint: Int, bits_left: Int) -> Bool {
  index == @slice.index
    and fingerprint == @edition.fingerprint
    and bits_left == 8 * @slice.bytes.size
}

proof fn header_and_slice(message: Message, header: [u8]) {
  spec edition = message.edition

  require unpacked(header) == packing.padded(
    codes_from(edition.numbers(), 0)
      + bits_of(message.slice.index, index_bits(edition.message_count))
      + bits_of(u64(edition.fingerprint), fingerprint_bits)
  )

  claim message.is_written_as(header + message.slice.bytes)

  packing.unpacks_in_parts(header, message.slice.bytes)
}

// The numbers whose codes are in `impossible_start`.
const impossible_numbers: [u32; 5] = [0, 0, 0, 0, 1]

// Whether these bits begin with the codes of all but the first `done` of them.
spec fn is_impossible_from(rest: [Bool], done: Int) -> Bool {
  opaque
  codes_from(impossible_numbers, done).is_prefix_of(rest)
}

proof fn start_unpacks(bytes: [u8]) {
  claim if bytes.first() == impossible_start { is_impossible_from(unpacked(bytes), 0) }

  prove code_of(0) == [true] and code_of(1) == [false, true, false]
  prove codes_from(impossible_numbers, 0) == [true, true, true, true, false, true, false] by {
    unfold codes_from(impossible_numbers, 0) 6
  }
}
