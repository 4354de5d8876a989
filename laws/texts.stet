// Which texts pass for a message or a request.

part of proved

// `text` is a word, some spaces and `body`. If the word is the inbox's keyword, in any case, it
// does just what `body` alone would. Otherwise it's unreadable.
pub fn receive_behind_word(
  edit inbox: Inbox,
  text: Str,
  word: Str,
  spaces: Str,
  body: Str,
) -> Bool {
  spec is_in_parts = text.trim().bytes == word.bytes + spaces.bytes + body.bytes
    and routing.is_word(word.bytes)
    and routing.is_word(body.bytes)
    and not spaces.is_empty()
    and every space in spaces.bytes { space == ' ' }

  claim if is_in_parts { result }

  prove if is_in_parts { text.trim().bytes.find(' ') == word.size }
  prove if is_in_parts { text.trim().bytes[word.size + 1..].trim() == body.bytes }
  prove if is_in_parts { routing.strip(inbox.keyword, body) == body }

  is_keyword = inbox.keyword is some(keyword) and word.lower_ascii() == keyword.word.lower_ascii()
  if not is_keyword { return outcome(edit inbox, text) == :refused(:unreadable) }

  prove if is_in_parts { routing.strip(inbox.keyword, text) == body }
  var other = copy inbox
  outcome(edit inbox, text) == outcome(edit other, body) and inbox == other
}

// Every text is unreadable to an inbox or to an outbox.
pub fn send_to_both(edit inbox: Inbox, edit outbox: Outbox, text: Str) -> Bool {
  claim result

  _ = inbox.receive(text) catch refusal {
    if refusal is :unreadable { return true }
  }

  _ = outbox.answer(text) catch refusal { return refusal is :unreadable }
  false
}

// Two texts with nothing between them are unreadable to an inbox and to an outbox. Each may be any
// request or message, with the inbox's keyword or without.
pub fn send_joined(
  edit inbox: Inbox,
  edit outbox: Outbox,
  text: Str,
  first: Str,
  second: Str,
) -> Bool {
  spec keyword = old inbox.keyword
  spec is_joined = text.trim().bytes == first.bytes + second.bytes
    and is_one_text(keyword, first)
    and is_one_text(keyword, second)

  claim if is_joined { result }

  spec body = routing.strip(keyword, text)
  prove if is_joined { body.has(' ') or not armor.passes_check(body.bytes) } by {
    has_checked_body(keyword, first)
    has_checked_body(keyword, second)
    routing.bodies_join(keyword, first.bytes, second.bytes)
    armor.joined_texts_fail(
      routing.body_of(keyword, first.bytes),
      routing.body_of(keyword, second.bytes),
    )
  }

  if outcome(edit inbox, text) != :refused(:unreadable) { return false }
  _ = outbox.answer(text) catch refusal { return refusal is :unreadable }
  false
}

// Texts that are read as the same message differ only in their keyword and whitespace.
pub proof fn message_has_one_spelling(keyword: Keyword?, first: Str, second: Str) {
  spec one = routing.strip(keyword, first)
  spec other = routing.strip(keyword, second)
  claim if message.parse(one) is some(parsed) and message.parse(other) == parsed { one == other }

  if armor.read(one.trim()) is some(bytes) and message.parse_bytes(bytes) is some(parsed) {
    message.has_one_writing(parsed, bytes)
  }
}

// Texts that are read as the same request differ only in the whitespace around them.
pub proof fn request_has_one_spelling(first: Str, second: Str) {
  claim if request.parse(first) is some(asked) and request.parse(second) == asked {
    first.trim() == second.trim()
  }
}
