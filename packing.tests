test "fields and codes, worked by hand" {
  var writer = Writer()
  for number in 0..4 { writer.put_code(u32(number)) }
  writer.put(0b10_1101, 6)
  expect writer.finish() == [0b1010_0110, 0b0100_1011, 0b0100_0000]
}

test "numbers are packed as cursor/bits would, and read back" (fields: List<(u32, u8)>) {
  var writer = Writer(), reference = bits.Writer.new()
  for (number, byte) in fields {
    writer.put_code(number)
    writer.put(byte, 8)

    zeros = (Int(number) + 1).to_radix(2, 0).size - 1
    reference.unary(u32(zeros))
    reference.put(Int(number) + 1, zeros)
    reference.put(byte, 8)
  }

  bytes = writer.finish()
  expect bytes == reference.finish()

  var reader = Reader(bytes)
  for (number, byte) in fields {
    expect reader.read_code() == number
    expect reader.read(8) == u64(byte)
  }
}

fn first_code(bytes: [u8]) -> u32? {
  var reader = Reader(bytes)
  reader.read_code()
}

test "a code that's cut short or too large is refused" {
  expect first_code([0, 0, 0, 0, 0x80, 0, 0, 0, 0]) == 0xffff_ffff
  expect first_code([0, 0, 0, 0, 0x80, 0, 0, 0, 0x80]) is none
  expect first_code([0, 0, 0, 0, 0x40, 0, 0, 0, 0]) is none
  expect first_code([0, 0, 0, 0, 0x80, 0, 0, 0]) is none
  expect first_code([0]) is none
  expect first_code([]) is none
}
