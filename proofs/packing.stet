// Lemmas that relate shifts of a word to lists of bits.

part of packing

proof fn fields_join(word: u64, pending: Int, value: u64, width: Width) {
  require 0 <= pending < 8, value >> width == 0

  claim bits_of((word <<% width) | value, pending + width)
    == bits_of(word, pending) + bits_of(value, width)

  prove every at in 0..64 {
    has_bit((word <<% width) | value, at)
      == if at < width { has_bit(value, at) } else { has_bit(word, at - width) }
  }
}

proof fn byte_moves(bytes: [u8], word: u64, pending: Int) {
  require 8 <= pending <= 64

  spec byte = u8.wrap(word >> (pending - 8))
  claim unpacked(bytes + [byte]) + bits_of(word, pending - 8)
    == unpacked(bytes) + bits_of(word, pending)

  byte_unpacks(bytes, byte)
  prove every at in 0..8 { has_bit(byte, at) == has_bit(word, pending - 8 + at) }
}

proof fn byte_unpacks(bytes: [u8], byte: u8) {
  claim unpacked(bytes + [byte]) == unpacked(bytes) + bits_of(byte, 8)
}

pub proof fn unpacks_in_parts(first: [u8], second: [u8]) {
  claim unpacked(first + second) == unpacked(first) + unpacked(second)
}

proof fn top_bits_come_next(word: u64, bytes: [u8], position: Int, width: Width) {
  require 0 <= position <= 8 * bytes.size - width, bits.word_matches(word, bytes, position, width)

  spec top = (word >> 1) >> (63 - width)
  claim bits_of(top, width) == unpacked(bytes)[position..position + width] and top >> width == 0

  prove every at in 0..33 {
    if at < width { has_bit(top, at) == has_bit(word, 64 - width + at) }
  }
}

proof fn same_bits_are_equal(a: u64, b: u64, width: Width) {
  require a >> width == 0, b >> width == 0, bits_of(a, width) == bits_of(b, width)

  claim a == b

  prove every at in 0..width { has_bit(a, at) == has_bit(b, at) } by {
    prove bits_of(a, width)[width - 1 - at] == has_bit(a, at)
  }
}

// Whether these bits start with this many zeros, and then the rest of this number's code.
spec fn has_halves(rest: [Bool], number: u32, zeros: Int) -> Bool {
  0 <= zeros < max_width
    and (u64(number) + 1) >> (zeros + 1) == 0
    and bits_of(0, zeros).is_prefix_of(rest)
    and bits_of(u64(number) + 1, zeros + 1).is_prefix_of(rest[zeros..])
    and code_of(number).size == 2 * zeros + 1
}

proof fn zeros_are_counted(word: u64, bytes: [u8], position: Int, number: u32) {
  require 0 <= position <= 8 * bytes.size, bits.word_matches(word, bytes, position, max_width)
  require code_of(number).is_prefix_of(unpacked(bytes)[position..])

  claim has_halves(unpacked(bytes)[position..], number, word.leading_zeros())

  zeros = zero_count(number)
  prove has_bit(u64(number) + 1, zeros) and (u64(number) + 1) >> (zeros + 1) == 0
  prove every at in 0..=zeros { code_of(number)[at] == (at == zeros) }
  prove every at in 0..=zeros { has_bit(word, 63 - at) == (at == zeros) }

  first_bit_is_found(word, zeros)
}

proof fn first_bit_is_found(word: u64, zeros: Int) {
  require 0 <= zeros < max_width
  require every at in 0..33 {
    if at <= zeros { has_bit(word, 63 - at) == (at == zeros) }
  }

  claim word.leading_zeros() == zeros by bits
}

proof fn halves_make_code(word: u64, bytes: [u8], position: Int, front: u64, back: u64) {
  spec zeros = word.leading_zeros()

  require 0 <= position <= 8 * bytes.size, bits.word_matches(word, bytes, position, max_width)
  require zeros < max_width, back >> (zeros + 1) == 0
  require (bits_of(front, zeros) + bits_of(back, zeros + 1)).is_prefix_of(
    unpacked(bytes)[position..]
  )

  claim bits_of(front, zeros) == bits_of(0, zeros) and back.bit_width() == zeros + 1

  prove every at in 0..=zeros { unpacked(bytes)[position + at] == (at == zeros) }
  prove bits_of(back, zeros + 1)[0] and has_bit(back, zeros)
}

pub proof fn same_bits_are_same_bytes(first: [u8], second: [u8]) {
  require unpacked(first) == unpacked(second)

  claim first == second

  prove every at in 0..first.size { first[at] == second[at] } by {
    byte_lies(first, at)
    byte_lies(second, at)
    same_bits_are_equal(first[at], second[at], 8)
  }
}

proof fn byte_lies(bytes: [u8], at: Int) {
  require 0 <= at < bytes.size

  claim unpacked(bytes)[8 * at..8 * at + 8] == bits_of(bytes[at], 8)
}
