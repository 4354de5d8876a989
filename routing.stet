// The keyword in front of a message, by which a shared short code routes it. A text's body is
// what's left without that keyword and the whitespace around it.

part spec/routing, proofs/routing

import ./armor

const max_keyword_size = 12

pub type Keyword { pub readonly word: Text }
  claim is_usable(@word.bytes)

pub data BadKeyword {}

BadKeyword is Shown {
  fn text(self) -> Text {
    "a keyword is one word of 1 to {max_keyword_size} characters that are the same in ASCII and GSM"
  }
}

// A keyword is sent too, so it's limited to the characters that no gateway changes.
pub fn Keyword.new(word: Str) -> Keyword fails BadKeyword {
  claim never panics
  claim terminates
  claim succeeds == is_usable(word.bytes)
  claim if succeeds { result.word == word }

  if not (1 <= word.size <= max_keyword_size and word.bytes.all(armor.is_in_alphabet)) {
    fail BadKeyword {}
  }

  Keyword { word }
}

// Returns what goes in front of each message.
pub fn prefix(keyword: Keyword?) -> Text {
  claim result.size == if keyword is some(given) { given.word.size + 1 } else { 0 }

  // `strip` takes off just this.
  claim every body: List<u8> {
    if is_word(body) { body_of(keyword, result.bytes + body) == body }
  }

  if keyword is some(given) { "{given.word} " } else { "" }
}

// Returns a text's body. The keyword comes off if it's the first word, in any case. But it could
// itself be a short message, so one that stands alone is left.
pub fn strip(keyword: Keyword?, text: Str) -> Str {
  claim result.bytes == body_of(keyword, text.bytes)

  trimmed = text.trim()
  expected = keyword else return trimmed
  (first, some(rest)) = trimmed.cut(' ') else return trimmed
  if first.equals_no_case_ascii(expected.word) { rest.trim() } else { trimmed }
}
