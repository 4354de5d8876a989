// One message: a header and then a slice, written as text by armor.stet.
//
// Any message may be the only one to arrive, so each has the whole header. Its fields are packed
// from the highest bit down:
//
//   number   the report's number
//   number   its revision
//   number   how many messages were sent, less 1
//   number   how many sections there are, less 1
//   numbers  for each section from the last to the first, how far its threshold is below the next
//            one's. The last section's is measured from the number of messages
//   0-8 bits this message's index, in as many bits as the highest index needs
//   24 bits  a fingerprint of the report's content
//   0-7 bits zeros, up to a whole byte
//
// A number is an Exp-Golomb code, so 0 is `1`, 1 is `010`, 2 is `011`, 3 is `00100`, and so on.

import ./armor
import ./columns { Slice, Threshold }
import ./erasure { PointCount, max_points }
import ./packing { Reader, Writer }

pub const fingerprint_bits = 24

// The header counts them in a u32, from 1.
pub const max_sections = 1 << 32

pub type Fingerprint = Int where 0 <= it < 1 << fingerprint_bits

// The sender's name for a report, such as its week, and for a correction of it.
pub data Label { report: u32, revision: u32 }

// All that the messages from one encoding have in common. Messages are combined only if their
// editions are equal in every field.
pub type Edition {
  pub readonly label: Label,
  pub readonly message_count: PointCount,
  pub readonly thresholds: List<Threshold>,
  pub readonly fingerprint: Fingerprint,
  pub readonly slice_size: Size,
}
  claim are_ranked(@thresholds, @message_count)

pub data Message { edition: Edition, slice: Slice }
  where slice.index < edition.message_count and slice.bytes.size == edition.slice_size

// Whether these could be a report's thresholds: none is above a later one, or above the number of
// messages.
pub spec fn are_ranked(thresholds: [Threshold], message_count: Int) -> Bool {
  1 <= thresholds.size <= max_sections and every rank, threshold in thresholds {
    threshold <= message_count and every earlier in 0..rank { thresholds[earlier] <= threshold }
  }
}

pub fn Edition.new(
  label: Label,
  message_count: PointCount,
  take thresholds: List<Threshold>,
  fingerprint: Fingerprint,
  slice_size: Size,
) -> Edition {
  proved require are_ranked(thresholds, message_count)

  Edition { label, message_count, thresholds, fingerprint, slice_size }
}

// Returns the bytes that each message's header would take.
pub fn header_size(label: Label, message_count: PointCount, thresholds: [Threshold]) -> Size {
  proved require are_ranked(thresholds, message_count)

  var size = index_bits(message_count) + fingerprint_bits
  each_number(label, message_count, thresholds, number => { size += packing.code_size(number) })
  size.ceil_div(8)
}

fn Edition.header_size(self) -> Size { header_size(@label, @message_count, @thresholds) }

pub fn write(edition: Edition, slice: Slice) -> Text {
  proved require slice.index < edition.message_count

  claim result.size == armor.text_size(edition.header_size() + slice.bytes.size)

  var writer = Writer()
  each_number(
    edition.label,
    edition.message_count,
    edition.thresholds,
    number => writer.put_code(number),
  )
  writer.put(slice.index, index_bits(edition.message_count))
  writer.put(u64(edition.fingerprint), fingerprint_bits)
  header = writer.finish()

  // The budget depends on this.
  if header.size != edition.header_size() { panic("the header's size was miscounted") }
  armor.write(header + slice.bytes)
}

// Returns none if the text is damaged, or isn't one of these messages. Whitespace around it is
// ignored, since gateways add line ends.
pub fn parse(text: Str) -> Message? { parse_bytes(try armor.read(text.trim())) }

// Returns none if the bytes end inside the header, or a field is impossible.
fn parse_bytes(bytes: [u8]) -> Message? {
  var reader = Reader(bytes)
  label = Label { report: try reader.read_code(), revision: try reader.read_code() }
  message_count = try PointCount.of(Int(try reader.read_code()) + 1)

  var thresholds = List<Threshold>(), threshold: Threshold = message_count
  section_count = Int(try reader.read_code()) + 1
  for done in 0..section_count {
    invariant thresholds.size == done and threshold <= message_count
    invariant every at, later in thresholds {
      threshold <= later <= message_count and every after in 0..at { later <= thresholds[after] }
    }

    threshold = try Threshold.of(threshold - Int(try reader.read_code()))
    thresholds.push(threshold)
  }

  thresholds.reverse()
  index = Int(try reader.read(index_bits(message_count)))
  fingerprint = Int(try reader.read(fingerprint_bits))
  padding = try reader.read((-reader.position).floor_mod(8))
  if index >= message_count or padding != 0 { return none }

  slice = Slice { index: u8(index), bytes: copy bytes[reader.position / 8..] }
  Message {
    edition: Edition(label, message_count, thresholds, fingerprint, slice.bytes.size),
    slice,
  }
}

// Visits the header's Exp-Golomb numbers in order.
inline fn each_number(
  label: Label,
  message_count: PointCount,
  thresholds: [Threshold],
  visit: fn(u32),
) {
  visit(label.report)
  visit(label.revision)
  visit(u32(message_count - 1))
  visit(u32(thresholds.size - 1))
  var next = message_count
  for threshold in reverse thresholds {
    visit(u32(next - threshold))
    next = threshold
  }
}

fn index_bits(message_count: PointCount) -> Int { u64(message_count - 1).bit_width() }
