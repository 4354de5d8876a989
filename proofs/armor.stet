// Lemmas for the proofs that `read` undoes `write`, and refuses any other text.

part of armor

// The build works this out, so that the proofs can rely on what's in the tables.
const alphabet_reads_back: Bool = every digit, character in alphabet {
  '!' <= character <= '~' and digit_of[character] is some(found) and found == digit
}

proof fn character_reads_back(digit: Digit) {
  claim '!' <= alphabet[digit] <= '~' and digit_of[alphabet[digit]] == digit

  prove alphabet_reads_back
}

spec fn spells(text: [u8], digits: [Digit]) -> Bool {
  text.size == digits.size and every at, character in text { digit_of[character] == digits[at] }
}

proof fn text_spells_digits(bytes: [u8]) {
  claim spells(text_of(bytes), digits_of(bytes))

  prove every digit in digits_of(bytes) { digit_of[alphabet[digit]] == digit } by {
    character_reads_back(digit)
  }
}

pub proof fn has_no_whitespace(bytes: [u8]) { claim text_of(bytes).trim() == text_of(bytes) }

pub proof fn survives_gateways(bytes: [u8]) { claim is_same_in_gsm(text_of(bytes)) }

spec fn is_checked(bytes: [u8]) -> Bool {
  digits = digits_of(bytes)
  digits.size >= check_size
    and remainder_of(digits) == last_remainder
    and digits[..digits.size - check_size] == data_digits_of(bytes)
}

spec fn value_of(digits: [Digit]) -> Int {
  last = digits.last() else return 0
  value_of(digits[..digits.size - 1]) * base + last
}

proof fn numeral_reads_back(number: Int, count: Int) {
  require count >= 0, 0 <= number < base.power(count)
  decreases count

  claim value_of(numeral(number, count)) == number

  if count > 0 { numeral_reads_back(number / base, count - 1) }
}

// Whether `read_groups` would turn this number, of this many digits, into this group of bytes.
spec fn is_number_of(number: Int, count: Int, group: [u8]) -> Bool {
  1 <= group.size <= 11
    and count == digits_for(group.size)
    and number == big_endian(group)
    and number < 1 << (8 * group.size)
}

proof fn group_fits(group: [u8]) {
  require 1 <= group.size <= 11

  claim big_endian(group) < 1 << (8 * group.size)
  claim big_endian(group) < base.power(digits_for(group.size))
}

proof fn group_lies(bytes: [u8], count: Int, at: Int) {
  require 0 <= at < count, 11 * at < bytes.size
  decreases count

  spec group = group_at(bytes, at)
  claim group_digits(bytes, count)[14 * at..14 * at + digits_for(group.size)]
    == numeral(big_endian(group), digits_for(group.size))

  if at < count - 1 { group_lies(bytes, count - 1, at) }
}

proof fn group_reads_back(bytes: [u8], at: Int) {
  require 0 <= 14 * at < data_digits_of(bytes).size

  spec digits = data_digits_of(bytes)[14 * at..min(14 * at + 14, data_digits_of(bytes).size)]
  claim is_number_of(value_of(digits), digits.size, group_at(bytes, at))

  group = group_at(bytes, at)
  group_lies(bytes, (bytes.size + 10) / 11, at)
  group_fits(group)
  numeral_reads_back(big_endian(group), digits_for(group.size))
}

// A number's lowest `count` bytes.
spec fn bytes_of(number: Int, count: Int) -> [u8] {
  require number >= 0, count >= 0
  decreases count
  claim result.size == count

  if count == 0 { [] } else { bytes_of(number / 256, count - 1) + [u8(number % 256)] }
}

proof fn bytes_read_back(number: Int, count: Int) {
  require count >= 0, 0 <= number < 256.power(count)
  decreases count

  claim big_endian(bytes_of(number, count)) == number

  if count > 0 { bytes_read_back(number / 256, count - 1) }
}

proof fn numeral_writes_back(digits: [Digit]) {
  decreases digits.size

  claim value_of(digits) >= 0 and numeral(value_of(digits), digits.size) == digits

  if not digits.is_empty() { numeral_writes_back(digits[..digits.size - 1]) }
}

proof fn earlier_groups_stay(before: [u8], bytes: [u8], count: Int) {
  require before.is_prefix_of(bytes), 0 <= 11 * count <= before.size
  decreases count

  claim group_digits(bytes, count) == group_digits(before, count)

  if count > 0 { earlier_groups_stay(before, bytes, count - 1) }
}

proof fn group_writes_back(before: [u8], bytes: [u8], done: Int, group: [Digit]) {
  spec count = bytes.size - before.size

  require before.size == 11 * done, 1 <= count <= 11, group.size == digits_for(count)
  require 0 <= value_of(group) < 1 << (8 * count)
  require bytes == before + bytes_of(value_of(group), count)

  claim group_digits(bytes, done + 1) == group_digits(before, done) + group

  bytes_read_back(value_of(group), count)
  numeral_writes_back(group)
  earlier_groups_stay(before, bytes, done)
}

// The build works this out too.
const digits_write_back: Bool = every character, digit in digit_of {
  if digit is some(found) { alphabet[found] == character } else { true }
}

proof fn digit_writes_back(character: u8, digit: Digit) {
  require digit_of[character] == digit

  claim alphabet[digit] == character

  prove digits_write_back
}

proof fn is_only_spelling(text: [u8], digits: [Digit], bytes: [u8]) {
  require spells(text, digits), digits.size >= check_size, remainder_of(digits) == last_remainder
  require digits[..digits.size - check_size] == data_digits_of(bytes)
  require value_of(digits[digits.size - check_size..]) < modulus

  claim text == text_of(bytes)

  data_digits = data_digits_of(bytes)
  check = digits[digits.size - check_size..]
  prove value_of(check) == check[0] * base + check[1]
  prove remainder_of(digits[..digits.size - 1])
    == (remainder_of(data_digits) * base + check[0]) % modulus
  prove value_of(check)
    == (last_remainder - remainder_of(data_digits) * base * base).floor_mod(modulus)
  prove every at, character in text { alphabet[digits[at]] == character } by {
    digit_writes_back(character, digits[at])
  }
}

pub proof fn joined_texts_fail(first: [u8], second: [u8]) {
  require passes_check(first) and passes_check(second)

  claim not passes_check(first + second)

  front = first.map(character => digit_of[character] else 0)
  back = second.map(character => digit_of[character] else 0)
  remainders_stay_apart(front, back)
}

// The base has no factor in common with the modulus, so no digit brings two remainders together.
proof fn remainders_stay_apart(front: [Digit], back: [Digit]) {
  require remainder_of(front) != first_remainder
  decreases back.size

  claim remainder_of(front + back) != remainder_of(back)

  if not back.is_empty() { remainders_stay_apart(front, back[..back.size - 1]) }
}
