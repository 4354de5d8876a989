// Armors a string of 0s and 1s, in which spaces are ignored.
fn text_of(pattern: Str) -> Text {
  digits = pattern.replace(" ", "")
  armor.write(digits.bytes.chunks(8).map(byte => u8(byte.parse_digits(2) else panic("not bits"))))
}

const ones = "11111111 11111111 11111111"

test "the header, worked by hand" {
  message = Message {
    edition: Edition(Label { report: 3, revision: 1 }, 6, [2, 5], 0xff_ffff, 1),
    slice: Slice { index: 4, bytes: [7] },
  }

  text = text_of("00100 010 00110 010 010 00100 100 {ones} 00000 00000111")
  expect write(message.edition, message.slice) == text
  expect parse(text) == message
  expect parse(" {text}\r\n") == message
}

test "parsing undoes writing, and the header's size is known beforehand" (
  label: Label,
  first: Threshold,
  others: List<Threshold>,
  slice: Slice,
  fingerprint: Fingerprint,
) {
  thresholds = (others + [first]).sorted()
  message_count = max(thresholds[thresholds.size - 1], Int(slice.index) + 1)
  edition = Edition(label, message_count, thresholds, fingerprint, slice.bytes.size)
  text = write(edition, slice)
  expect parse(text) == Message { edition, slice }
  expect text.size
    == armor.text_size(header_size(label, message_count, thresholds) + slice.bytes.size)
}

test "the largest numbers" {
  label = Label { report: 0xffff_ffff, revision: 0xffff_fffe }
  message = Message {
    edition: Edition(label, max_points, [1, max_points], 0xff_ffff, 0),
    slice: Slice { index: 255, bytes: [] },
  }

  expect parse(write(message.edition, message.slice)) == message
}

test "an impossible header is refused" {
  // Three messages, and one section that needs one of them. Each case below spoils a field of it.
  expect parse(text_of("1 1 011 1 011 10 {ones} 00000")) is not none

  expect parse(text_of("1 1 011 1 011 11 {ones} 00000")) is none  // An index of 3
  expect parse(text_of("1 1 011 1 00100 10 {ones} 000")) is none  // A threshold of 0
  expect parse(text_of("1 1 011 1 011 10 {ones} 00001")) is none  // Padding that isn't zeros
  expect parse(text_of("1 1 011 1 011 10 11111")) is none  // Too short for its fingerprint
  expect parse(text_of("1 1 00000000100000001 1 1 000000000 {ones} 00")) is none  // 257 messages

  // A report number of 2^32, and one that's longer still.
  zeros = "0".repeat(31)
  expect parse(text_of("0{zeros}1{zeros}1 1 011 1 011 10 {ones} 00000")) is none
  expect parse(text_of("00{zeros}1{zeros}00 1 011 1 011 10 {ones} 000")) is none
}

// Random text would seldom get past the check digits.
test "whatever is accepted would be written the same way" (bytes: List<u8>) {
  // Random bytes are seldom a header either, so they're also tried after the start of one.
  start: List<u8> = each([], [0b1101_1101], [0b1101_1110])
  text = armor.write(start + bytes)
  if parse(text) is some(message) { expect write(message.edition, message.slice) == text }
}
