// A request: one text that asks the sender for some of an edition's messages again.
//
// armor.stet writes these bytes as text, just as it does a message's:
//
//   1 byte   0xf4, which no message begins with
//   header   that of the edition's message 0
//   varint   the size of the edition's slices, which a message only gives by its own length
//   bits     one for each message, from the highest bit down, which is 1 if it's asked for
//   0-7 bits zeros, up to a whole byte
//
// So all but the first byte is laid out as a message, whose slice is the request's body.

import leb128
import ./armor
import ./columns { Slice }
import ./erasure { PointCount }
import ./message { Edition, Message, impossible_start }
import ./packing { Reader, Writer }

pub type Request { pub readonly edition: Edition, pub readonly indexes: List<u8> }
  claim not @indexes.is_empty() and are_ascending(@indexes, @edition.message_count)

// Whether these are different indexes below a limit, lowest first.
pub spec fn are_ascending(indexes: [u8], limit: Int) -> Bool {
  every at, index in indexes {
    index < limit and every earlier in 0..at { indexes[earlier] < index }
  }
}

pub fn Request.new(take edition: Edition, take indexes: List<u8>) -> Request {
  proved require not indexes.is_empty() and are_ascending(indexes, edition.message_count)

  Request { edition, indexes }
}

pub fn write(request: Request) -> Text { armor.write(write_bytes(request)) }

fn write_bytes(request: Request) -> List<u8> {
  var body = List<u8>()
  leb128.put(edit body, u64(request.edition.slice_size))
  body.append(write_indexes(request.indexes, request.edition.message_count))

  carrier = request.edition.with_slice_size(body.size)
  [impossible_start] + message.write_bytes(carrier, Slice { index: 0, bytes: body })
}

fn write_indexes(indexes: [u8], message_count: PointCount) -> List<u8> {
  var writer = Writer()
  for index in 0..message_count { writer.put(u64(indexes.has(u8(index))), 1) }
  writer.finish()
}

// Returns none if the text is damaged, or isn't a request. Whitespace around it is ignored.
pub fn parse(text: Str) -> Request? {
  bytes = try armor.read(text.trim())
  request = try parse_bytes(bytes)

  // Anything unused that differs is damage, and answering the wrong request would cost money.
  if write_bytes(request) != bytes { return none }
  request
}

fn parse_bytes(bytes: [u8]) -> Request? {
  if bytes.first() != impossible_start { return none }
  Message { edition, slice } = try message.parse_bytes(bytes[1..])

  var at = 0
  slice_size = try Size.of(try leb128.read(slice.bytes, edit at))
  indexes = try read_indexes(slice.bytes[at..], edition.message_count)
  if indexes.is_empty() { return none }
  Request(edition.with_slice_size(slice_size), indexes)
}

fn read_indexes(bytes: [u8], message_count: PointCount) -> List<u8>? {
  var reader = Reader(bytes), indexes = List<u8>()
  for index in 0..message_count {
    if (try reader.read(1)) == 1 { indexes.push(u8(index)) }
  }

  indexes
}
