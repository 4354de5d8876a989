// A request's bytes, as the claims describe them.

part of request

// Whether these are different indexes below a limit, lowest first.
pub spec fn are_ascending(indexes: [u8], limit: Int) -> Bool {
  every at, index in indexes {
    index < limit and every earlier in 0..at { indexes[earlier] < index }
  }
}

spec fn Request.is_written_as(self, bytes: [u8]) -> Bool {
  bytes.first() == impossible_start and any carrier: Message {
    carrier.is_written_as(bytes[1..]) and @is_carried_by(carrier)
  }
}

spec fn Request.is_carried_by(self, carrier: Message) -> Bool {
  size = leb128.encoding(@edition.slice_size)
  carrier.edition.with_slice_size(@edition.slice_size) == @edition
    and size.is_prefix_of(carrier.slice.bytes)
    and are_flagged(@indexes, @edition.message_count, carrier.slice.bytes[size.size..])
}

// Whether these bytes begin with a bit for each message, which is set just for these indexes.
spec fn are_flagged(indexes: [u8], message_count: Int, bytes: [u8]) -> Bool {
  are_ascending(indexes, message_count)
    and flags_of(indexes, message_count).is_prefix_of(unpacked(bytes))
}

spec fn flags_of(indexes: [u8], count: Int) -> [Bool] {
  erasure.first_points(count).map(index => indexes.has(index))
}
