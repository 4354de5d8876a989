// Packs numbers into bytes, from the highest bit down, and reads them back.
//
// This stands in for cursor/bits, whose Writer claims nothing about what it writes. Here, each
// writer claims to append a field's bits, and its reader claims that if those come next, it returns
// the same number and moves past them.

part proofs/packing

import cursor/bits

// The widest field is the second half of the largest number's code.
const max_width = 33

type Width = Int where 0 <= it <= max_width

// A value's lowest `width` bits, highest first.
pub spec fn bits_of(value: u64, width: Int) -> [Bool] {
  opaque

  claim result.size == max(width, 0)

  range_list(0, width).map(at => has_bit(value, width - 1 - at))
}

pub spec fn unpacked(bytes: [u8]) -> [Bool] {
  opaque

  claim result.size == 8 * bytes.size

  range_list(0, 8 * bytes.size).map(at => bits.bit_at(bytes, at) == 1)
}

// A number's Exp-Golomb code.
pub spec fn code_of(number: u32) -> [Bool] {
  opaque

  claim result.size == code_size(number)

  bits_of(0, zero_count(number)) + bits_of(u64(number) + 1, zero_count(number) + 1)
}

// Some bits, and then zeros up to a whole byte.
pub spec fn padded(written: [Bool]) -> [Bool] { written + bits_of(0, (-written.size).floor_mod(8)) }

pub fn code_size(number: u32) -> Int { 2 * zero_count(number) + 1 }

// A number's code is this many zeros, a 1, and this many more bits.
fn zero_count(number: u32) -> Int { (u64(number) + 1).bit_width() - 1 }

// The lowest `pending` bits of `word` are waiting for a whole byte.
pub type Writer { bytes: List<u8>, word: u64, pending: Int } where 0 <= pending < 8

pub spec fn Writer.written(self) -> [Bool] { unpacked(@bytes) + bits_of(@word, @pending) }

pub fn Writer.new() -> Writer {
  claim result.written().is_empty()

  Writer { bytes: [], word: 0, pending: 0 }
}

pub fn Writer.put(edit self, value: u64, width: Width) {
  proved require value >> width == 0

  claim @written() == (old self).written() + bits_of(value, width)

  proof fields_join(@word, @pending, value, width)
  word = (@word <<% width) | value
  var pending = @pending + width
  while pending >= 8 {
    invariant unpacked(@bytes) + bits_of(word, pending)
      == (old self).written() + bits_of(value, width)

    proof byte_moves(@bytes, word, pending)
    pending -= 8
    @bytes.push(u8.wrap(word >> pending))
  }

  @word = word
  @pending = pending
}

pub fn Writer.put_code(edit self, number: u32) {
  claim @written() == (old self).written() + code_of(number)

  zeros = zero_count(number)
  @put(0, zeros)
  @put(u64(number) + 1, zeros + 1)
}

pub fn Writer.finish(take self) -> List<u8> {
  claim unpacked(result) == padded((old self).written())

  @put(0, (8 - @pending) % 8)
  @bytes
}

// `position` is how many bits have been read.
pub type Reader { pub readonly bytes: [u8], pub readonly position: Int }
  where 0 <= position <= 8 * bytes.size

pub spec fn Reader.rest(self) -> [Bool] { unpacked(@bytes)[@position..] }

pub fn Reader.new(bytes: [u8]) -> Reader { Reader { bytes, position: 0 } }

// Returns none if the bytes end inside the field.
pub fn Reader.read(edit self, width: Width) -> u64? {
  claim @bytes == old @bytes
  claim if result is some(value) { value >> width == 0 and @position == old @position + width }
  claim if result is some(value) { (old self).rest() == bits_of(value, width) + @rest() }
  claim every value: u64 {
    if value >> width == 0 and bits_of(value, width).is_prefix_of((old self).rest()) {
      result == value
    }
  }

  if width > 8 * @bytes.size - @position { return none }

  // Two shifts allow for a width of 0.
  word = bits.peek_at(@bytes, @position)
  found = (word >> 1) >> (63 - width)
  proof top_bits_come_next(word, @bytes, @position, width)
  prove every value: u64 {
    if value >> width == 0 and bits_of(value, width) == bits_of(found, width) { value == found }
  } by {
    same_bits_are_equal(value, found, width)
  }

  @position += width
  found
}

// Returns none if the bytes have ended.
pub fn Reader.read_flag(edit self) -> Bool? {
  claim @bytes == old @bytes and result == (old self).rest().first()
  claim if result is not none { @position == old @position + 1 }

  prove bits_of(0, 1) == [false] and bits_of(1, 1) == [true]
  (try @read(1)) == 1
}

// Returns none if the bytes end inside the code, or its number is too large.
pub fn Reader.read_code(edit self) -> u32? {
  claim @bytes == old @bytes
  claim if result is some(number) { (old self).rest() == code_of(number) + @rest() }
  claim every number: u32 {
    if code_of(number).is_prefix_of((old self).rest()) {
      result == number and (old self).rest() == code_of(number) + @rest()
    }
  }

  word = bits.peek_at(@bytes, @position)
  zeros = word.leading_zeros()
  prove every number: u32 {
    if code_of(number).is_prefix_of(@rest()) { has_halves(@rest(), number, zeros) }
  } by {
    zeros_are_counted(word, @bytes, @position, number)
  }

  if zeros >= max_width { return none }
  spec start = @position
  front = try @read(zeros)
  back = try @read(zeros + 1)
  proof halves_make_code(word, @bytes, start, front, back)
  u32.of(Int(back) - 1)
}
