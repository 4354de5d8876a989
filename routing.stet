// The keyword in front of a message, by which a shared short code routes it.

import ./armor

const max_keyword_size = 12

pub type Keyword { pub readonly word: Text }
  claim is_usable(@word.bytes)

pub data BadKeyword {}

BadKeyword is Shown {
  fn text(self) -> Text {
    "a keyword is one word of 1 to {max_keyword_size} characters that are the same in ASCII and GSM"
  }
}

// A keyword is sent too, so it's limited to the characters that no gateway changes.
pub fn Keyword.new(word: Str) -> Keyword fails BadKeyword {
  claim never panics
  claim terminates
  claim succeeds == is_usable(word.bytes)
  claim if succeeds { result.word == word }

  if not (1 <= word.size <= max_keyword_size and word.bytes.all(armor.is_in_alphabet)) {
    fail BadKeyword {}
  }

  Keyword { word }
}

spec fn is_usable(word: [u8]) -> Bool {
  is_word(word) and word.size <= 12 and armor.is_same_in_gsm(word)
}

spec fn is_word(text: [u8]) -> Bool {
  not text.is_empty() and every character in text { not character.is_space() }
}
