import ./columns { Threshold }
import ./message { Fingerprint, Label }

const edition = Edition(Label { report: 41, revision: 0 }, 14, [3, 6, 12], 0xab_cdef, 116)

// 00000101010 1 0001110 011 011 00111 00100, an index of 0000, the fingerprint and one zero.
const header: List<u8> = [0x05, 0x51, 0xcd, 0x9c, 0x81, 0x57, 0x9b, 0xde]

test "a request, worked by hand" {
  request = Request(edition, [1, 4, 13])
  text = armor.write([0xf4] + header + [116, 0b0100_1000, 0b0000_0100])
  expect write(request) == text and text.size == 18
  expect parse(text) == request
  expect parse(" {text}\r\n") == request
}

test "a malformed request is refused, though its check digits are right" {
  expect parse(armor.write([0xf4] + header + [116, 0x48, 0])) is not none

  var other_index = copy header
  other_index[4] |= 2
  bytes: List<u8> = each(
    [],
    [0xf4],
    [0xf5] + header + [116, 0x48, 0],
    [0xf4] + other_index + [116, 0x48, 0],
    [0xf4] + header,
    [0xf4] + header + [116, 0x48],                  // Too few bits
    [0xf4] + header + [116, 0x48, 0, 0],            // Too many
    [0xf4] + header + [116, 0x48, 2],               // Message 14
    [0xf4] + header + [116, 0, 0],                  // No message
    [0xf4] + header + [0x80 + 116, 0, 0x48, 0],     // A padded size
    [0xf4] + header + [0xff; 8] + [0x7f, 0x48, 0],  // A size of 63 bits
  )

  expect parse(armor.write(bytes)) is none
}

test "parsing undoes writing, and neither kind of text passes for the other" (
  label: Label,
  first: Threshold,
  others: List<Threshold>,
  slice: Slice,
  fingerprint: Fingerprint,
  more: List<u8>,
) {
  thresholds = (others + [first]).sorted()
  indexes = Set.of(more + [slice.index]).keys().sorted()
  message_count = max(thresholds[thresholds.size - 1], Int(indexes[indexes.size - 1]) + 1)
  drawn = Edition(label, message_count, thresholds, fingerprint, slice.bytes.size)
  request = Request(drawn, indexes)
  expect parse(write(request)) == request
  expect message.parse(write(request)) is none
  expect parse(message.write(drawn, slice)) is none
}

test "a request with the largest numbers and 50 sections fits in one text" {
  // Gaps of 3 and 7 take the most bits for their size.
  thresholds = List.filled_by(50, rank => Threshold(2 + 3 * rank + 4 * min(rank, 26)))
  label = Label { report: 0xffff_ffff, revision: 0xffff_ffff }
  request = Request(
    Edition(label, 256, thresholds, 0xff_ffff, 1 << 56),
    List.filled_by(256, index => u8(index)),
  )

  expect write(request).size <= 160
  expect parse(write(request)) == request
}
