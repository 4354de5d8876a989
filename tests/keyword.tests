// Sends reports with a keyword, using only what the package's users can see.

import triage { Budget, Encoded, Inbox, Keyword, MessageCount, Outbox, Section, TooLarge }
import ../samples { ask, encoded, keeping, label, short_report, stripped, totals }

// The short report's sizes, with bytes that vary, so that one which is out of place would show.
const contents: List<List<u8>> = [
  copy totals.bytes,
  List.filled_by(260, at => u8.wrap(at * at / 7)),
]

fn sent_with(word: Str) -> Encoded { short_report(contents, keyword: Keyword(word)) }

test "each message is the keyword, a space, and a plain message in the room that's left" {
  word = each("HEALTH", "H", "dhis2", "HEALTHREPORT")
  budget = Budget { messages: 5, characters: 160 - word.size - 1 }
  plain = encoded(contents, budget)
  expect sent_with(word).edition == plain.edition
  expect sent_with(word).messages == plain.messages.map(text => "{word} {text}")
}

test "a keyword can put a report over budget" {
  content = "x".repeat(118)
  sections = [Section { content }]
  expect triage.encode(label, sections, Budget { messages: 1 }).messages[0].size == 160
  expect triage.encode(label, sections, Budget { messages: 1 }, Keyword("HEALTH")) fails TooLarge {
    messages: 1,
    characters_needed: 167,
  }
}

test "a refusal names the size of the messages, keyword and all" (
  content: List<u8>,
  messages: MessageCount,
) {
  keyword = Keyword(each("H", "HEALTHREPORT"))
  sections = [Section { content }]
  var budget = Budget { messages, characters: 0 }
  _ = triage.encode(label, sections, budget, keyword) catch TooLarge(too_large) {
    budget.characters = too_large.characters_needed
  }

  sent = triage.encode(label, sections, budget, keyword)
  expect sent.messages.all(text => text.size == budget.characters)
}

test "one message gives the urgent section, and three give both" {
  word = each("HEALTH", "H", "dhis2", "HEALTHREPORT")
  sent = sent_with(word)
  var inbox = Inbox(Keyword(word))
  _ = inbox.receive(sent.messages[4])
  expect inbox.read(sent.edition).sections == contents[..1]
  for index in [0, 2] { _ = inbox.receive(sent.messages[index]) }
  expect inbox.read(sent.edition).sections == contents
}

test "a gateway may change the keyword's case, add spaces or strip it" {
  sent = sent_with("HEALTH")
  var inbox = Inbox(Keyword("HEALTH"))
  _ = inbox.receive("health {stripped(sent.messages[0])}")
  _ = inbox.receive("Health  {stripped(sent.messages[1])}{each("\n", "\r\n", "  \n")}")
  _ = inbox.receive(stripped(sent.messages[2]))
  expect inbox.editions() == [sent.edition]
  expect inbox.read(sent.edition).sections == contents
  for text in sent.messages[..3] { expect inbox.receive(text).is_duplicate }
}

test "a text with any other word in front is unreadable, and so is the keyword alone" {
  sent = sent_with("HEALTH")
  var inbox = Inbox(Keyword("HEALTH"))
  for front in ["WATER ", "HEALTHY ", "HEALT ", "HEALTH", "HEALTH HEALTH ", "MY HEALTH "] {
    expect inbox.receive(front + stripped(sent.messages[0])) fails :unreadable
  }

  expect inbox.receive(each("HEALTH", "HEALTH ", "HEALTÉ É", "")) fails :unreadable
  expect inbox.editions().is_empty()
}

test "an inbox without a keyword only reads a message once it's stripped" {
  sent = sent_with("HEALTH")
  var inbox = Inbox()
  expect inbox.receive(sent.messages[0]) fails :unreadable
  expect inbox.receive(stripped(sent.messages[0])).edition == sent.edition
}

test "a stripped message is read though it begins with the keyword's letters, or is the keyword" {
  plain = triage.encode(label, [Section { content: "" }], Budget { messages: 1 })
  text = plain.messages[0]
  word = text[..each(1..=text.size)]
  var inbox = Inbox(Keyword(word))
  expect inbox.receive(text + each("", " ")).edition == plain.edition
  expect inbox.receive("{word} {text}").is_duplicate
}

test "a request has no keyword, and its answer does" {
  sent = sent_with("HEALTH")
  var inbox = Inbox(Keyword("HEALTH")), outbox = keeping(sent, 5)
  _ = inbox.receive(sent.messages[1])

  request = ask(inbox, sent)
  expect not request.contains("HEALTH") and not request.has(' ')
  expect inbox.receive(each(request, "HEALTH {request}")) fails :unreadable
  expect outbox.answer(each(sent.messages[0], "HEALTH {request}")) fails :unreadable

  answer = outbox.answer(request)
  expect answer.messages == [sent.messages[0], sent.messages[2]]
  expect answer.messages.all(text => text.starts_with("HEALTH "))
  expect outbox.allowance(sent.edition) == 3

  for text in answer.messages { _ = inbox.receive(text) }
  expect inbox.read(sent.edition).sections == contents
}

test "a report whose keyword has been changed or stripped isn't kept" {
  var sent = sent_with("HEALTH"), outbox = Outbox()
  front = each("", "health ", "WATER ", " HEALTH ")
  for edit text in sent.messages[each(0, 4)..] { text = front + stripped(text) }
  expect outbox.keep(sent, 5) fails triage.Altered {}
  expect outbox.editions().is_empty()
}

test "an edition that's kept again with another keyword is answered with that one" {
  sent = sent_with("CLINIC")
  var outbox = keeping(sent_with("HEALTH"), 5)
  outbox.keep(sent, 5)
  expect outbox.editions() == [sent.edition]

  request = ask(Inbox(), sent)
  expect outbox.answer(request).messages == sent.messages[..3]
}
