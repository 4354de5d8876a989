// Lemmas for the proof that `parse` undoes `write`.

part of message

// Whether these are the message's fixed-width fields, and the slice follows them.
spec fn Message.ends_header_with(self, index: Int, fingerprint: Int, bits_left: Int) -> Bool {
  index == @slice.index
    and fingerprint == @edition.fingerprint
    and bits_left == 8 * @slice.bytes.size
}

proof fn header_and_slice(message: Message, header: [u8]) {
  spec edition = message.edition

  require unpacked(header) == packing.padded(
    codes_from(edition.numbers(), 0)
      + bits_of(message.slice.index, index_bits(edition.message_count))
      + bits_of(u64(edition.fingerprint), fingerprint_bits)
  )

  claim message.is_written_as(header + message.slice.bytes)

  packing.unpacks_in_parts(header, message.slice.bytes)
}
