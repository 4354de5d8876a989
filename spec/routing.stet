// Keywords and the texts that they begin, as the claims describe them.

part of routing

// Whether a text begins with the keyword, as it was written, and a space.
internal spec fn Keyword.begins(self, text: [u8]) -> Bool {
  (@word.bytes + [' ']).is_prefix_of(text)
}

// The same, in any mix of upper and lower case.
internal spec fn Keyword.begins_in_any_case(self, text: [u8]) -> Bool {
  text.get(@word.size) == ' '
    and every at, character in @word.bytes { text[at].lower_ascii() == character.lower_ascii() }
}

// What's left of a text to be read as a message.
pub spec fn body_of(keyword: Keyword?, text: [u8]) -> [u8] {
  opaque
  trimmed = text.trim()
  if keyword is some(given) and given.begins_in_any_case(trimmed) {
    trimmed[given.word.size + 1..].trim()
  } else {
    trimmed
  }
}

spec fn is_usable(word: [u8]) -> Bool {
  is_word(word) and word.size <= 12 and armor.is_same_in_gsm(word)
}

pub spec fn is_word(text: [u8]) -> Bool {
  not text.is_empty() and every character in text { not character.is_space() }
}
