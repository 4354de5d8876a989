// Writes bytes as text that an SMS carries at one character each, and notices damage.
//
// The bytes are taken four at a time, and each group is written as a big-endian number in base 85,
// with one more digit than it has bytes. Two check digits follow, as in an IBAN: with a 1 in front,
// all the digits make a number that leaves 1 when it's divided by 7219.

part spec/armor, proofs/armor

// These are all the visible ASCII characters in GSM 03.38's basic set. Any other would cost two
// characters, or turn the message into UCS-2, which has room for only 70.
const alphabet: [u8] =
  `0123456789ABCDEFGHIJKLMNOPQRSTUVWXYZabcdefghijklmnopqrstuvwxyz!"#$%&'()*+,-./:;<=>?@_`.bytes

const base = 85
const check_size = 2

// The largest prime that has two digits.
const modulus = 7219

type Digit = u8 where it < base
type Remainder = Int where 0 <= it < modulus

const digit_of: [Digit?; 256] = digit_table()

// The number of characters that `write` returns for this many bytes.
pub fn text_size(byte_count: Int) -> Int {
  require 0 <= byte_count <= 1 << 60

  byte_count + byte_count.ceil_div(4) + check_size
}

pub fn write(bytes: [u8]) -> Text {
  claim result.size == text_size(bytes.size)
  claim result.bytes == text_of(bytes)

  var digits = List<Digit>()
  for done in 0..bytes.size.ceil_div(4) {
    invariant digits.size == min(4 * done, bytes.size) + done
    invariant digits == group_digits(bytes, done)

    group = bytes[4 * done..].first_items(4)
    var number = 0
    for byte in group { number = number * 256 + byte }
    prove number == big_endian(group)
    append_digits(edit digits, number, group.size + 1)
  }

  append_digits(edit digits, (1 - remainder(digits) * base * base).floor_mod(modulus), check_size)
  prove digits == digits_of(bytes)
  digits.map(digit => alphabet[digit]).into_text() else panic("the alphabet is ASCII")
}

// Returns none if the text is damaged, or is something else altogether.
pub fn read(text: Str) -> List<u8>? {
  claim if result is not none { passes_check(text.bytes) }
  claim every written: List<u8> {
    if text.bytes == text_of(written) { result == some(written) }
  }

  prove every written: List<u8> {
    if text.bytes == text_of(written) {
      spells(text.bytes, digits_of(written)) and is_checked(written)
    }
  } by {
    text_spells_digits(written)
  }

  var digits = List<Digit>()
  for at, character in text.bytes {
    invariant spells(text.bytes[..at], digits)

    digits.push(try digit_of[character])
  }

  if digits.size < check_size or remainder(digits) != 1 { return none }
  read_groups(digits[..digits.size - check_size])
}

fn read_groups(digits: [Digit]) -> List<u8>? {
  claim every written: List<u8> {
    if digits == body_of(written) { result == some(written) }
  }

  var bytes = List<u8>()
  for done in 0..digits.size.ceil_div(5) {
    invariant every written: List<u8> {
      if digits == body_of(written) { bytes == written[..min(4 * done, written.size)] }
    }

    group = digits[5 * done..].first_items(5)
    byte_count = group.size - 1
    var number = 0
    for digit in group { number = number * base + digit }
    prove number == value_of(group)
    prove every written: List<u8> {
      if digits == body_of(written) { is_number_of(number, byte_count, group_at(written, done)) }
    } by {
      group_reads_back(written, done)
    }

    if byte_count == 0 or number >= 1 << (8 * byte_count) { return none }
    bytes.extend(u32(number).be_bytes().last_items(byte_count))
  }

  bytes
}

fn append_digits(edit digits: List<Digit>, number: Size, count: Size) {
  require count <= 5

  claim digits == old digits + numeral(number, count)

  var group = [Digit(0); 5], rest = number
  for at in reverse 0..count {
    invariant rest >= 0 and numeral(rest, at) + group[at..count] == numeral(number, count)

    group[at] = u8(rest % base)
    rest /= base
  }

  digits.extend(group[..count])
}

// Starting from 1 means that a leading zero can't be lost or gained unnoticed.
fn remainder(digits: [Digit]) -> Remainder {
  claim result == remainder_of(digits)

  var rest: Remainder = 1
  for digit in digits { rest = (rest * base + digit) % modulus }
  rest
}

fn digit_table() -> [Digit?; 256] {
  var entries: [Digit?; 256] = [none; 256]
  for digit, character in alphabet { entries[character] = u8(digit) }
  entries
}
