// Has messages arrive late, using only what the package's users can see.

import triage { Inbox, Keyword }
import ../samples {
  ask, contents_of, detail, inbox_of, keeping, long_contents, long_report, read_as_text,
  short_report, stripped, totals,
}

test "a report that's been stored isn't asked for again when its last messages arrive" {
  sent = long_report()
  var inbox = inbox_of(sent.messages[..12])
  expect inbox.read(sent.edition).sections == long_contents

  inbox.finish(sent.edition)
  for text in sent.messages[12..] { expect inbox.receive(text) fails :finished }
  expect inbox.editions().is_empty()
  expect inbox.request(sent.edition) fails :finished
}

test "a finished edition's messages and requests are refused, however many were held" {
  sent = short_report()
  var inbox = inbox_of(sent.messages[..each(0..=5)])
  inbox.finish(sent.edition)

  before = copy inbox
  for index in [3, 4, 0] { expect inbox.receive(sent.messages[index]) fails :finished }
  expect inbox == before and inbox.editions().is_empty()
  expect inbox.read(sent.edition) == Inbox().read(sent.edition)
  for rank in [none, some(0), some(1)] { expect inbox.request(sent.edition, rank) fails :finished }
  expect inbox.request(sent.edition, 2) fails :no_such_rank
}

test "finishing leaves another revision alone, and a draft with the same label" {
  sent = short_report()
  var inbox = inbox_of(sent.messages[..3])
  expect read_as_text(inbox, sent) == [totals, detail]
  inbox.finish(sent.edition)

  (revision, content) = each((1, totals), (0, "cholera 2"))
  other = short_report(contents_of([content, detail]), u32(revision))
  expect inbox.receive(other.messages[0]).edition == other.edition
  expect read_as_text(inbox, other) == [content]
}

test "forgetting undoes finishing" {
  sent = short_report()
  var inbox = inbox_of(sent.messages[..3])
  inbox.finish(sent.edition)
  inbox.forget(sent.edition)
  expect not inbox.receive(sent.messages[3]).is_duplicate
  expect read_as_text(inbox, sent) == [totals]
  expect inbox.read(sent.edition).pending[0].more_needed == 2
}

test "an edition that's only forgotten comes back, and is asked for" {
  sent = short_report()
  var inbox = inbox_of(sent.messages[..3]), outbox = keeping(sent, 5)
  inbox.forget(sent.edition)
  for text in sent.messages[3..] { expect not inbox.receive(text).is_duplicate }
  expect outbox.answer(ask(inbox, sent)).messages == [sent.messages[0]]
}

test "one saved text is enough to finish an edition again after a restart" {
  sent = short_report()
  var inbox = inbox_of(sent.messages)
  inbox.finish(sent.edition)

  inbox = Inbox()
  arrival = inbox.receive(sent.messages[4])
  inbox.finish(arrival.edition)
  for text in sent.messages { expect inbox.receive(text) fails :finished }
  expect inbox.request(sent.edition) fails :finished
  expect inbox.editions().is_empty()
}

test "forgetting once undoes finishing twice, and the edition comes back last in the list" {
  sent = [0, 1, 2].map(revision => short_report(revision: u32(revision)))
  editions = sent.map(report => report.edition)
  var inbox = inbox_of(sent.map(report => report.messages[0]))
  for _ in 0..2 { inbox.finish(editions[0]) }
  expect inbox.editions() == editions[1..]

  inbox.forget(editions[0])
  expect not inbox.receive(sent[0].messages[0]).is_duplicate
  expect inbox.editions() == [editions[1], editions[2], editions[0]]
  expect editions.all(edition => inbox.count(edition) == 1)
}

test "a late message is refused as finished however its keyword arrives" {
  keyword = Keyword("HEALTH")
  sent = short_report(keyword: keyword)
  var inbox = Inbox(keyword)
  inbox.finish(sent.edition)

  body = stripped(sent.messages[0])
  for front in ["HEALTH ", "health ", ""] { expect inbox.receive(front + body) fails :finished }
  expect inbox.receive("WATER {body}") fails :unreadable
}
