// One message: a header and then a slice, written as text by armor.stet.
//
// Any message may be the only one to arrive, so each has the whole header. Its fields are packed
// from the highest bit down:
//
//   number   the report's number
//   number   its revision
//   number   how many messages were sent, less 1
//   number   how many sections there are, less 1
//   numbers  for each section from the last to the first, how far its threshold is below the next
//            one's. The last section's is measured from the number of messages
//   0-8 bits this message's index, in as many bits as the highest index needs
//   24 bits  a fingerprint of the report's content
//   0-7 bits zeros, up to a whole byte
//
// A number is an Exp-Golomb code, so 0 is `1`, 1 is `010`, 2 is `011`, 3 is `00100`, and so on.

part spec/message, proofs/message

import ./armor
import ./columns { Slice, Threshold }
import ./erasure { PointCount, max_points }
import ./packing { Reader, Writer, bits_of, code_of, unpacked }

pub const fingerprint_bits = 24

// The header counts them in a u32, from 1.
pub const max_sections = 1 << 32

// How many of the header's numbers come before the thresholds.
const leading_count = 4

// No message begins with this byte, `1 1 1 1 010 0`, which would give its section a threshold of 0.
pub const impossible_start: u8 = 0b1111_0100

pub type Fingerprint = Int where 0 <= it < 1 << fingerprint_bits

// The sender's name for a report, such as its week, and for a correction of it.
pub data Label { report: u32, revision: u32 }

// All that the messages from one encoding have in common. Messages are combined only if their
// editions are equal in every field.
pub type Edition {
  pub readonly label: Label,
  pub readonly message_count: PointCount,
  pub readonly thresholds: List<Threshold>,
  pub readonly fingerprint: Fingerprint,
  pub readonly slice_size: Size,
}
  claim are_ranked(@thresholds, @message_count)

pub data Message { edition: Edition, slice: Slice }
  where slice.index < edition.message_count and slice.bytes.size == edition.slice_size

// Whether these could be a report's thresholds: none is above a later one, or above the number of
// messages.
pub spec fn are_ranked(thresholds: [Threshold], message_count: Int) -> Bool {
  1 <= thresholds.size <= max_sections and every rank, threshold in thresholds {
    threshold <= message_count and every earlier in 0..rank { thresholds[earlier] <= threshold }
  }
}

pub fn Edition.new(
  label: Label,
  message_count: PointCount,
  take thresholds: List<Threshold>,
  fingerprint: Fingerprint,
  slice_size: Size,
) -> Edition {
  proved require are_ranked(thresholds, message_count)

  Edition { label, message_count, thresholds, fingerprint, slice_size }
}

internal fn Edition.with_slice_size(self, slice_size: Size) -> Edition {
  Edition { ..self, slice_size }
}

// Returns the bytes that each message's header would take.
pub fn header_size(label: Label, message_count: PointCount, thresholds: [Threshold]) -> Size {
  proved require are_ranked(thresholds, message_count)

  spec numbers = numbers_of(label, message_count, thresholds)
  claim result == bit_count(numbers, message_count).ceil_div(8)

  var size = index_bits(message_count) + fingerprint_bits
  for done in 0..leading_count + thresholds.size {
    size += packing.code_size(number_at(label, message_count, thresholds, done))
  }

  size.ceil_div(8)
}

internal fn Edition.header_size(self) -> Size { header_size(@label, @message_count, @thresholds) }

pub fn write(edition: Edition, slice: Slice) -> Text {
  proved require slice.index < edition.message_count and slice.bytes.size == edition.slice_size

  claim result.size == armor.text_size(edition.header_size() + slice.bytes.size)
  claim armor.is_same_in_gsm(result.bytes)

  // The text parses to just what was written.
  claim parse(result) == Message { edition, slice }

  bytes = write_bytes(edition, slice)

  // The text has no whitespace of its own for `parse` to trim.
  proof armor.has_no_whitespace(bytes)
  proof armor.survives_gateways(bytes)
  armor.write(bytes)
}

pub fn write_bytes(edition: Edition, slice: Slice) -> List<u8> {
  proved require slice.index < edition.message_count and slice.bytes.size == edition.slice_size

  claim result.size == edition.header_size() + slice.bytes.size
  claim Message { edition, slice }.is_written_as(result)

  var writer = Writer()
  for done in 0..leading_count + edition.thresholds.size {
    invariant writer.written() + codes_from(edition.numbers(), done)
      == codes_from(edition.numbers(), 0)

    writer.put_code(number_at(edition.label, edition.message_count, edition.thresholds, done))
  }

  writer.put(slice.index, index_bits(edition.message_count))
  writer.put(u64(edition.fingerprint), fingerprint_bits)
  header = writer.finish()
  proof header_and_slice(Message { edition, slice }, header)
  header + slice.bytes
}

// Returns none if the text is damaged, or isn't one of these messages. Whitespace around it is
// ignored, since gateways add line ends.
pub fn parse(text: Str) -> Message? { parse_bytes(try armor.read(text.trim())) }

// Returns none if the bytes end inside the header, or a field is impossible.
pub fn parse_bytes(bytes: [u8]) -> Message? {
  claim every sent: Message {
    if sent.is_written_as(bytes) { result == sent }
  }

  claim if result is some(parsed) { parsed.is_written_as(bytes) }
  claim if bytes.first() == impossible_start { result is none }

  // The prover may find this by itself, but doesn't always in a program that adds the package.
  proof starts_impossibly(bytes)

  var reader = Reader(bytes)
  (label, message_count) = try read_label_and_count(edit reader)
  thresholds = try read_thresholds(edit reader, message_count)
  (index, fingerprint) = try read_index_and_fingerprint(edit reader, message_count)
  slice = Slice { index, bytes: copy bytes[reader.position / 8..] }
  edition = Edition(label, message_count, thresholds, fingerprint, slice.bytes.size)
  proof fields_make_message(Message { edition, slice }, bytes, reader.position)
  Message { edition, slice }
}

fn read_label_and_count(edit reader: Reader) -> (Label, PointCount)? {
  claim reader.bytes == old reader.bytes
  claim every sent: Message {
    if (old reader).rest() == sent.bits_from(0) {
      result == (sent.edition.label, sent.edition.message_count)
        and reader.rest() == sent.bits_from(3)
    }
  }

  claim if result is some((label, count)) {
    (old reader).rest() == label_codes(label, count) + reader.rest()
  }

  claim if is_impossible_from((old reader).rest(), 0) {
    result is some((_, 1)) and is_impossible_from(reader.rest(), 3)
  }

  report = try read_number(edit reader, proof_only(0))
  revision = try read_number(edit reader, proof_only(1))
  message_count = try PointCount.of(Int(try read_number(edit reader, proof_only(2))) + 1)
  (Label { report, revision }, message_count)
}

fn read_thresholds(edit reader: Reader, message_count: PointCount) -> List<Threshold>? {
  claim reader.bytes == old reader.bytes
  claim if result is some(thresholds) { are_ranked(thresholds, message_count) }
  claim if is_impossible_from((old reader).rest(), 3) and message_count == 1 { result is none }
  claim every sent: Message {
    if (old reader).rest() == sent.bits_from(3) and message_count == sent.edition.message_count {
      result == some(sent.edition.thresholds) and reader.rest() == sent.bits_after_numbers()
    }
  }

  claim if result is some(thresholds) {
    (old reader).rest() == threshold_codes(thresholds, message_count) + reader.rest()
  }

  var thresholds = List<Threshold>(), threshold: Threshold = message_count
  section_count = Int(try read_number(edit reader, proof_only(3))) + 1
  for done in 0..section_count {
    invariant thresholds.size == done and threshold <= message_count
    invariant every at, later in thresholds {
      threshold <= later <= message_count and every after in 0..at { later <= thresholds[after] }
    }

    invariant every sent: Message {
      if (old reader).rest() == sent.bits_from(3) and message_count == sent.edition.message_count {
        section_count == sent.edition.thresholds.size
          and reader.rest() == sent.bits_from(leading_count + done)
          and threshold == (sent.edition.thresholds.get(section_count - done) else message_count)
          and every at, later in thresholds {
            later == sent.edition.thresholds[section_count - 1 - at]
          }
      }
    }

    invariant threshold == (thresholds.last() else message_count)
    invariant (old reader).rest()
      == code_of(u32(section_count - 1)) + gap_codes(thresholds, message_count) + reader.rest()
    invariant if is_impossible_from((old reader).rest(), 3) and message_count == 1 {
      done == 0 and is_impossible_from(reader.rest(), leading_count)
    }

    threshold = try Threshold.of(
      threshold - Int(try read_number(edit reader, proof_only(leading_count + done)))
    )
    thresholds.push(threshold)
  }

  thresholds.reverse()
  thresholds
}

// This also reads the padding that ends the header.
fn read_index_and_fingerprint(
  edit reader: Reader,
  message_count: PointCount,
) -> (u8, Fingerprint)? {
  claim reader.bytes == old reader.bytes
  claim if result is some((index, _)) { index < message_count }
  claim every sent: Message {
    if (old reader).rest() == sent.bits_after_numbers()
        and message_count == sent.edition.message_count {
      result is some((index, fingerprint))
        and sent.ends_header_with(index, fingerprint, reader.rest().size)
    }
  }

  claim if result is some((index, fingerprint)) {
    reader.position % 8 == 0
      and (old reader).rest()
        == fixed_fields(index, fingerprint, message_count, old reader.position) + reader.rest()
  }

  index = Int(try reader.read(index_bits(message_count)))
  fingerprint = Int(try reader.read(fingerprint_bits))
  padding = try reader.read((-reader.position).floor_mod(8))
  if index >= message_count or padding != 0 { return none }
  (u8(index), Fingerprint(fingerprint))
}

// `at` is how many of the header's numbers have been read.
fn read_number(edit reader: Reader, at: ProofOnly<Int>) -> u32? {
  claim reader.bytes == old reader.bytes
  claim every sent: Message {
    if (old reader).rest() == sent.bits_from(at) and 0 <= at < sent.edition.numbers().size {
      result == sent.edition.numbers()[at] and reader.rest() == sent.bits_from(at + 1)
    }
  }

  claim if result is some(number) { (old reader).rest() == code_of(number) + reader.rest() }
  claim if is_impossible_from((old reader).rest(), at) and 0 <= at <= leading_count {
    result == impossible_numbers[at] and is_impossible_from(reader.rest(), at + 1)
  }

  reader.read_code()
}

// Returns one of the header's Exp-Golomb numbers.
inline fn number_at(
  label: Label,
  message_count: PointCount,
  thresholds: [Threshold],
  at: Size,
) -> u32 {
  require at < leading_count + thresholds.size
  proved require are_ranked(thresholds, message_count)

  claim result == numbers_of(label, message_count, thresholds)[at]

  if at < leading_count {
    return [label.report, label.revision, u32(message_count - 1), u32(thresholds.size - 1)][at]
  }

  rank = thresholds.size - 1 - (at - leading_count)
  u32((thresholds.get(rank + 1) else message_count) - thresholds[rank])
}

fn index_bits(message_count: PointCount) -> Int { u64(message_count - 1).bit_width() }
