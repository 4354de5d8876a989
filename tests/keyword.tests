// Sends reports with a keyword, using only what the package's users can see.

import triage { Budget, Encoded, Keyword, Label, MessageCount, Section, TooLarge }

const label = Label { report: 41, revision: 0 }

const contents: List<List<u8>> = [
  copy "cholera 3".bytes,
  List.filled_by(260, at => u8.wrap(at * at / 7)),
]

fn sample(word: Str = "HEALTH") -> Encoded {
  sections = contents.map(content => Section { content })
  sent = triage.encode(label, sections, Budget { messages: 5 }, Keyword(word))
  expect sent.edition.thresholds == [1, 3]
  sent
}

test "each message is the keyword, a space, and a plain message in the room that's left" {
  word = each("HEALTH", "H", "dhis2", "HEALTHREPORT")
  budget = Budget { messages: 5, characters: 160 - word.size - 1 }
  plain = triage.encode(label, contents.map(content => Section { content }), budget)
  expect sample(word).edition == plain.edition
  expect sample(word).messages == plain.messages.map(text => "{word} {text}")
}

test "a keyword can put a report over budget" {
  content = "x".repeat(118)
  sections = [Section { content }]
  expect triage.encode(label, sections, Budget { messages: 1 }).messages[0].size == 160
  expect triage.encode(label, sections, Budget { messages: 1 }, Keyword("HEALTH")) fails TooLarge {
    messages: 1,
    characters_needed: 167,
  }
}

test "a refusal names the size of the messages, keyword and all" (
  content: List<u8>,
  messages: MessageCount,
) {
  keyword = Keyword(each("H", "HEALTHREPORT"))
  sections = [Section { content }]
  var budget = Budget { messages, characters: 0 }
  _ = triage.encode(label, sections, budget, keyword) catch TooLarge(too_large) {
    budget.characters = too_large.characters_needed
  }

  sent = triage.encode(label, sections, budget, keyword)
  expect sent.messages.all(text => text.size == budget.characters)
}
