// A request: one text that asks the sender for some of an edition's messages again.
//
// armor.stet writes these bytes as text, just as it does a message's:
//
//   1 byte   0xf4, which no message begins with
//   header   that of the edition's message 0
//   varint   the size of the edition's slices, which a message only gives by its own length
//   bits     one for each message, from the highest bit down, which is 1 if it's asked for
//   0-7 bits zeros, up to a whole byte
//
// So all but the first byte is laid out as a message, whose slice is all that follows the header.

part spec/request

import leb128
import ./armor
import ./columns { Slice }
import ./erasure { PointCount }
import ./message { Edition, Message, impossible_start }
import ./packing { Reader, Writer, unpacked }

pub type Request { pub readonly edition: Edition, pub readonly indexes: List<u8> }
  claim not @indexes.is_empty() and are_ascending(@indexes, @edition.message_count)

pub fn Request.new(take edition: Edition, take indexes: List<u8>) -> Request {
  proved require not indexes.is_empty() and are_ascending(indexes, edition.message_count)

  Request { edition, indexes }
}

pub fn write(request: Request) -> Text {
  claim armor.is_same_in_gsm(result.bytes)
  claim parse(result) == request
  claim if request.edition.thresholds.size <= 50 { result.size <= 160 }

  bytes = write_bytes(request)
  proof armor.survives_gateways(bytes)
  armor.write(bytes)
}

fn write_bytes(request: Request) -> List<u8> {
  claim request.is_written_as(result)
  claim if request.edition.thresholds.size <= 50 { result.size <= 124 }

  var fields = List<u8>()
  leb128.put(edit fields, u64(request.edition.slice_size))
  fields.append(write_indexes(request.indexes, request.edition.message_count))

  carrier = request.edition.with_slice_size(fields.size)
  proof message.header_is_short(carrier)
  [impossible_start] + message.write_bytes(carrier, Slice { index: 0, bytes: fields })
}

fn write_indexes(indexes: [u8], message_count: PointCount) -> List<u8> {
  claim flags_of(indexes, message_count).is_prefix_of(unpacked(result))
  claim result.size == message_count.ceil_div(8)

  var writer = Writer()
  for index in 0..message_count {
    invariant writer.written() == flags_of(indexes, index)

    writer.put(u64(indexes.has(u8(index))), 1)
  }

  writer.finish()
}

// Returns none if the text is damaged, or isn't a request. Whitespace around it is ignored.
pub fn parse(text: Str) -> Request? {
  claim never panics
  claim terminates
  claim if result is not none { armor.passes_check(text.trim().bytes) }

  // No text is both a request and a message.
  claim result is none or message.parse(text) is none

  bytes = try armor.read(text.trim())
  request = try parse_bytes(bytes)

  // Any other padding, index or length is damage, and answering a damaged request would cost money.
  if write_bytes(request) != bytes { return none }
  request
}

fn parse_bytes(bytes: [u8]) -> Request? {
  claim if result is not none { bytes.first() == impossible_start }
  claim every sent: Request {
    if sent.is_written_as(bytes) { result == sent }
  }

  if bytes.first() != impossible_start { return none }
  Message { edition, slice } = try message.parse_bytes(bytes[1..])

  var at = 0
  slice_size = try Size.of(try leb128.read(slice.bytes, edit at))
  indexes = try read_indexes(slice.bytes[at..], edition.message_count)
  if indexes.is_empty() { return none }
  Request(edition.with_slice_size(slice_size), indexes)
}

fn read_indexes(bytes: [u8], message_count: PointCount) -> List<u8>? {
  claim if result is some(indexes) { are_ascending(indexes, message_count) }
  claim every sent: List<u8> {
    if are_flagged(sent, message_count, bytes) { result == some(sent) }
  }

  var reader = Reader(bytes), indexes = List<u8>()
  for index in 0..message_count {
    invariant reader.bytes == bytes and reader.position == index and are_ascending(indexes, index)
    invariant every sent: List<u8> {
      if are_flagged(sent, message_count, bytes) {
        indexes.is_prefix_of(sent) and every later in sent[indexes.size..] { later >= index }
      }
    }

    if try reader.read_flag() { indexes.push(u8(index)) }
  }

  indexes
}
