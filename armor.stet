// Writes bytes as text that an SMS carries at one character each, and notices damage.
//
// The bytes are taken four at a time, and each group is written as a big-endian number in base 85,
// with one more digit than it has bytes. Two check digits follow, as in an IBAN: with a 1 in front,
// all the digits make a number that leaves 1 when it's divided by 7219.

// These are all the visible ASCII characters in GSM 03.38's basic set. Any other would cost two
// characters, or turn the message into UCS-2, which has room for only 70.
const alphabet: [u8] =
  `0123456789ABCDEFGHIJKLMNOPQRSTUVWXYZabcdefghijklmnopqrstuvwxyz!"#$%&'()*+,-./:;<=>?@_`.bytes

const base = 85
const check_size = 2

// The largest prime that has two digits.
const modulus = 7219

type Digit = u8 where it < base
type Remainder = Int where 0 <= it < modulus

const digit_of: [Digit?; 256] = digit_table()

// The number of characters that `write` returns for this many bytes.
pub fn text_size(byte_count: Int) -> Int {
  require 0 <= byte_count <= 1 << 60

  byte_count + byte_count.ceil_div(4) + check_size
}

pub fn write(bytes: [u8]) -> Text {
  claim result.size == text_size(bytes.size)

  var digits = List<Digit>()
  for done in 0..bytes.size.ceil_div(4) {
    invariant digits.size == min(4 * done, bytes.size) + done

    group = bytes[4 * done..].first_items(4)
    var number = 0
    for byte in group { number = number * 256 + byte }
    append_digits(edit digits, number, group.size + 1)
  }

  append_digits(edit digits, (1 - remainder(digits) * base * base).floor_mod(modulus), check_size)
  digits.map(digit => alphabet[digit]).into_text() else panic("the alphabet is ASCII")
}

// Returns none if the text is damaged, or is something else altogether.
pub fn read(text: Str) -> List<u8>? {
  var digits = List<Digit>()
  for character in text.bytes { digits.push(try digit_of[character]) }
  if digits.size < check_size or remainder(digits) != 1 { return none }

  var bytes = List<u8>()
  for group in digits[..digits.size - check_size].chunks(5) {
    byte_count = group.size - 1
    var number = 0
    for digit in group { number = number * base + digit }
    if byte_count == 0 or number >= 1 << (8 * byte_count) { return none }
    bytes.extend(u32(number).be_bytes().last_items(byte_count))
  }

  bytes
}

fn append_digits(edit digits: List<Digit>, number: Size, count: Size) {
  require count <= 5

  var group = [Digit(0); 5], rest = number
  for at in reverse 0..count {
    group[at] = u8(rest % base)
    rest /= base
  }

  digits.extend(group[..count])
}

// Starting from 1 means that a leading zero can't be lost or gained unnoticed.
fn remainder(digits: [Digit]) -> Remainder {
  var rest: Remainder = 1
  for digit in digits { rest = (rest * base + digit) % modulus }
  rest
}

fn digit_table() -> [Digit?; 256] {
  var entries: [Digit?; 256] = [none; 256]
  for digit, character in alphabet { entries[character] = u8(digit) }
  entries
}
