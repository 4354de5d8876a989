import random

// These digests are from Python's hashlib.
test "the fingerprint is the start of the stream's SHA-256" {
  expect fingerprint(Stream(["".bytes])) == 0x6e_340b

  stock = "ORS 1200, ".repeat(3000)
  expect fingerprint(Stream(["cholera 3".bytes, stock.bytes])) == 0x79_423b
}

// Sends some bytes as two sections, always under the same label and budget.
fn edition_of(bytes: [u8], first_size: Size) -> Edition {
  sections = [Section { content: bytes[..first_size] }, Section { content: bytes[first_size..] }]
  encode(Label { report: 41, revision: 0 }, sections, Budget { messages: 12 }).edition
}

test "a change to any one byte makes another edition, even under the same label" {
  var rng = random.new(1)
  bytes = rng.bytes(1000)
  original = edition_of(bytes, 20)
  for at in 0..bytes.size {
    var changed = copy bytes
    changed[at] ^= 1
    expect edition_of(changed, 20) != original
  }
}

test "moving a byte to the next section changes the fingerprint" {
  bytes = List.filled(300, u8(0))
  expect edition_of(bytes, 20).fingerprint != edition_of(bytes, 19).fingerprint
}
