// The text for some bytes, as the claims describe it.

part of armor

pub spec fn text_of(bytes: [u8]) -> [u8] {
  opaque
  digits_of(bytes).map(digit => alphabet[digit])
}

// Whether each character has the same code in ASCII and in GSM 03.38. This is from that standard's
// table, and not from the alphabet.
pub spec fn is_same_in_gsm(text: [u8]) -> Bool {
  opaque
  text.all(code => code is '\n' | '\r' | ' '..='#' | '%'..='?' | 'A'..='Z' | 'a'..='z')
}

// Whether each character is a digit, and together they leave the right remainder.
pub spec fn passes_check(text: [u8]) -> Bool {
  text.all(character => digit_of[character] is not none)
    and remainder_of(text.map(character => digit_of[character] else 0)) == last_remainder
}

spec fn digits_of(bytes: [u8]) -> [Digit] {
  opaque
  data_digits = data_digits_of(bytes)
  check = (last_remainder - remainder_of(data_digits) * base * base).floor_mod(modulus)
  data_digits + numeral(check, check_size)
}

// All the digits but the check digits.
spec fn data_digits_of(bytes: [u8]) -> [Digit] {
  opaque

  claim result.size == digits_for(bytes.size)

  group_digits(bytes, (bytes.size + 10) / 11)
}

spec fn digits_for(byte_count: Int) -> Int { (14 * byte_count + 10) / 11 }

// The digits of the first `count` groups.
spec fn group_digits(bytes: [u8], count: Int) -> [Digit] {
  require count >= 0
  claim result.size == digits_for(min(11 * count, bytes.size))

  if count == 0 { return [] }
  group = group_at(bytes, count - 1)
  group_digits(bytes, count - 1) + numeral(big_endian(group), digits_for(group.size))
}

spec fn group_at(bytes: [u8], at: Int) -> [u8] {
  require at >= 0

  bytes[min(11 * at, bytes.size)..min(11 * at + 11, bytes.size)]
}

// A number's lowest `count` digits.
spec fn numeral(number: Int, count: Int) -> [Digit] {
  require number >= 0, count >= 0
  decreases count
  claim result.size == count

  if count == 0 { [] } else { numeral(number / base, count - 1) + [Digit(number % base)] }
}

spec fn remainder_of(digits: [Digit]) -> Int {
  claim 0 <= result < modulus

  last = digits.last() else return first_remainder
  (remainder_of(digits[..digits.size - 1]) * base + last) % modulus
}
