// Writes bytes as text that an SMS carries at one character each, and notices damage.
//
// The bytes are taken 11 at a time, and each group is written as a big-endian number in base 82,
// with 14 digits. A shorter group at the end has as few digits as could hold any of its size. Two
// check digits follow, as in an IBAN: with a 2 in front, all the digits make a number that leaves
// 12 when it's divided by 6719. The check digits themselves are a number below 6719.

part spec/armor, proofs/armor

// These are all the visible characters that have the same code in ASCII and in GSM 03.38. Each
// costs one in an SMS. So do @, $ and _, but a gateway that mistakes ASCII for GSM changes those.
const alphabet: [u8] =
  `0123456789ABCDEFGHIJKLMNOPQRSTUVWXYZabcdefghijklmnopqrstuvwxyz!"#%&'()*+,-./:;<=>?`.bytes

const base = 82
const check_size = 2

// No smaller group gets 124 bytes into 160 characters.
const bytes_per_group = 11
const digits_per_group = 14

// The first number that's too large for a group's bytes. In a `require`, this shift would keep a
// guard, which a program that must not panic rejects.
const group_limit = i128(1) << (8 * bytes_per_group)

// Half of a group's digits, and the first number that's too large for them.
const half_size = digits_per_group / 2
const half_limit = base.pow(half_size)

// The largest prime that has two digits.
const modulus = 6719

// The remainder before a text's first digit, and after its last. They differ so that a text fails
// the check when it starts where another has ended. Neither is 0, or a zero could be lost or gained
// at that end. An earlier format had 1 for both, and its texts never pass with these.
const first_remainder = 2
const last_remainder = 12

type Digit = u8 where it < base
type Remainder = Int where 0 <= it < modulus

const digit_of: [Digit?; 256] = digit_table()

pub fn is_in_alphabet(character: u8) -> Bool { digit_of[character] is not none }

// The number of characters that `write` returns for this many bytes.
pub fn text_size(byte_count: Int) -> Int {
  require 0 <= byte_count <= 1 << 60

  digit_count(byte_count) + check_size
}

fn digit_count(byte_count: Int) -> Int {
  require 0 <= byte_count <= 1 << 60

  claim result == digits_for(byte_count)

  byte_count + (byte_count * (digits_per_group - bytes_per_group)).ceil_div(bytes_per_group)
}

pub fn write(bytes: [u8]) -> Text {
  claim result.size == text_size(bytes.size)
  claim result.bytes == text_of(bytes)

  var digits = List<Digit>()
  for done in 0..bytes.size.ceil_div(bytes_per_group) {
    invariant digits == group_digits(bytes, done)

    group = bytes[bytes_per_group * done..].first_items(bytes_per_group)
    var number: i128 = 0
    for byte in group { number = number * 256 + byte }
    prove number == big_endian(group)
    append_group(edit digits, number, digit_count(group.size))
  }

  check = (last_remainder - remainder(digits) * base * base).floor_mod(modulus)
  append_digits(edit digits, check, check_size)
  prove digits == digits_of(bytes)
  digits.map(digit => alphabet[digit]).into_text() else panic("the alphabet is ASCII")
}

// Returns none if the text is damaged, or is something else altogether.
pub fn read(text: Str) -> List<u8>? {
  claim if result is not none { passes_check(text.bytes) }
  claim if result is some(bytes) { text.bytes == text_of(bytes) }
  claim if text.has(' ') { result is none }
  claim every written: List<u8> {
    if text.bytes == text_of(written) { result == some(written) }
  }

  prove every written: List<u8> {
    if text.bytes == text_of(written) {
      spells(text.bytes, digits_of(written)) and is_checked(written)
    }
  } by {
    text_spells_digits(written)
  }

  var digits = List<Digit>()
  for at, character in text.bytes {
    invariant spells(text.bytes[..at], digits)

    digits.push(try digit_of[character])
  }

  if digits.size < check_size or remainder(digits) != last_remainder { return none }

  // Check digits go a little past the modulus, which would give the lowest ones a second spelling.
  data_size = digits.size - check_size
  if read_digits(digits[data_size..]) >= modulus { return none }

  bytes = try read_groups(digits[..data_size])
  proof is_only_spelling(text.bytes, digits, bytes)
  bytes
}

fn read_groups(digits: [Digit]) -> List<u8>? {
  claim if result is some(bytes) { digits == data_digits_of(bytes) }
  claim every written: List<u8> {
    if digits == data_digits_of(written) { result == some(written) }
  }

  var bytes = List<u8>()
  for done in 0..digits.size.ceil_div(digits_per_group) {
    invariant digits[..min(digits_per_group * done, digits.size)] == group_digits(bytes, done)
    invariant every written: List<u8> {
      if digits == data_digits_of(written) {
        bytes == written[..min(bytes_per_group * done, written.size)]
      }
    }

    group = digits[digits_per_group * done..].first_items(digits_per_group)
    byte_count = group.size * bytes_per_group / digits_per_group
    number = read_digits(group)
    prove every written: List<u8> {
      if digits == data_digits_of(written) {
        is_number_of(number, group.size, group_at(written, done))
      }
    } by {
      group_reads_back(written, done)
    }

    if digit_count(byte_count) != group.size or number >= i128(1) << (8 * byte_count) {
      return none
    }

    spec before = bytes
    append_bytes(edit bytes, number, byte_count)
    proof group_writes_back(before, bytes, done, group)
  }

  bytes
}

fn read_digits(digits: [Digit]) -> i128 {
  require digits.size <= digits_per_group

  claim result >= 0
  claim result == value_of(digits)

  var number: i128 = 0
  for digit in digits { number = number * base + digit }
  number
}

fn append_bytes(edit bytes: List<u8>, number: i128, count: Size) {
  require number >= 0, count <= bytes_per_group

  claim bytes == old bytes + bytes_of(number, count)
  claim every written: List<u8> {
    if written.size == count and big_endian(written) == number { bytes == old bytes + written }
  }

  var group = [u8(0); bytes_per_group], rest = number
  for at in reverse 0..count {
    invariant rest >= 0 and bytes_of(rest, at) + group[at..count] == bytes_of(number, count)
    invariant every written: List<u8> {
      if written.size == count and big_endian(written) == number {
        rest == big_endian(written[..at]) and group[at..count] == written[at..]
      }
    }

    group[at] = u8(rest % 256)
    rest /= 256
  }

  bytes.extend(group[..count])
}

// Dividing an i128 is slow, so a long group is written in two halves that each fit in an Int.
fn append_group(edit digits: List<Digit>, number: i128, count: Size) {
  require 0 <= number < group_limit, count <= digits_per_group

  claim digits == old digits + numeral(number, count)

  high = number / half_limit
  append_digits(edit digits, Size(high), max(count - half_size, 0))
  append_digits(edit digits, Size(number - high * half_limit), min(count, half_size))
}

fn append_digits(edit digits: List<Digit>, number: Size, count: Size) {
  require count <= half_size

  claim digits == old digits + numeral(number, count)

  var group = [Digit(0); half_size], rest = number
  for at in reverse 0..count {
    invariant rest >= 0 and numeral(rest, at) + group[at..count] == numeral(number, count)

    group[at] = u8(rest % base)
    rest /= base
  }

  digits.extend(group[..count])
}

fn remainder(digits: [Digit]) -> Remainder {
  claim result == remainder_of(digits)

  // Dividing is slow, so it's put off until the number is about to overflow.
  var rest = first_remainder
  for at, digit in digits {
    // The remainder is the same as if it had divided at every step.
    invariant 0 <= rest < 1 << 56 and rest % modulus == remainder_of(digits[..at])

    rest = rest * base + digit
    if rest >= 1 << 56 { rest %= modulus }
  }

  rest % modulus
}

fn digit_table() -> [Digit?; 256] {
  var entries: [Digit?; 256] = [none; 256]
  for digit, character in alphabet { entries[character] = u8(digit) }
  entries
}
