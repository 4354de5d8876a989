import random

test "the format, worked out separately" {
  expect write([]) == "02"
  expect write([86]) == "14:J"
  expect write([0, 0, 1, 0, 7]) == "00009zP=s"
  expect write([255, 255, 255, 255]) == "1C?r';0+"
  expect write([255; 11]) == "e(tm/LqSBv8x)9Kr"
  expect write([1, 2, 3, 4, 5, 6, 7, 8, 9, 10, 11, 12]) == "0DF4Q2'U;L=cv90C#r"
}

test "reading undoes writing" (bytes: List<u8>) {
  text = write(bytes)
  expect read(text) == some(bytes)
  expect text.size == text_size(bytes.size)
}

test "the alphabet is the visible ASCII that costs one character in an SMS, less @, $ and _" {
  unsafe = "[\\]^`\{|}~@$_"
  for character in u8(0)..=255 {
    expect alphabet.has(character) == ('!' <= character <= '~' and not unsafe.bytes.has(character))
  }

  expect alphabet.size == base
}

test "a group that stands for no bytes is refused, though its check digits are right" {
  too_large = ["e(tm/LqSBv8x)AKm", "1C?r'<0&", "3A%+"]
  impossible_size = ["0,7", "00000;.", "0000000000Sz"]
  for text in too_large { expect read(text) is none }
  for text in impossible_size { expect read(text) is none }
}

test "other text is refused" {
  expect read(each("", "0", "Thanks", "Call me back", "14:J ", "1é:J")) is none
}

// Each digit multiplies the difference between two remainders by the base.
test "whatever their lengths, three joined texts fail the check, and so does the earlier format" {
  var power = 1
  for _ in 0..modulus {
    // Three would pass if the middle one's length made this -1.
    expect power != modulus - 1

    // A text of this length that takes a remainder of 1 back to 1.
    expect ((first_remainder - 1) * power + 1) % modulus != last_remainder
    power = power * base % modulus
  }

  expect power == base
  expect read(each("?-", "14:X", "00009zPn1")) is none
}

fn sample() -> List<u8> {
  var rng = random.new(1)
  write(rng.bytes(124)).into_bytes()
}

fn is_refused(characters: [u8]) -> Bool { read(characters.utf8_lossy()) is none }

test "any one wrong character is noticed" {
  text = sample()
  for at, right in text {
    var damaged = copy text
    for wrong in alphabet {
      damaged[at] = wrong
      expect is_refused(damaged) == (wrong != right)
    }
  }
}

test "any swap of two neighbors is noticed" {
  text = sample()
  for at in 1..text.size {
    var damaged = copy text
    damaged.swap(at - 1, at)
    expect is_refused(damaged) == (damaged != text)
  }
}

test "a wrong character or a swap is noticed in a text of any length" (size: u16, seed: Int) {
  var rng = random.new(seed)
  text = write(rng.bytes(size)).into_bytes()

  var replaced = copy text, swapped = copy text
  replaced[rng.below(text.size)] = alphabet[rng.below(base)]
  at = rng.below(text.size - 1)
  swapped.swap(at, at + 1)
  for damaged in [replaced, swapped] { expect is_refused(damaged) == (damaged != text) }
}

test "a sample that's cut short or loses a character is refused" {
  text = sample()
  for at in 0..text.size {
    expect is_refused(text[..at])
    expect is_refused(concat([text[..at], text[at + 1..]]))
  }
}
