// Has messages arrive late, using only what the package's users can see.

import random
import triage { Budget, Encoded, Inbox, Label, Section }

test "a report that's been stored isn't asked for again when its last messages arrive" {
  var rng = random.new(1), inbox = Inbox()
  contents = [39, 73, 1065].map(size => rng.bytes(size))
  sections = contents.map(content => Section { content })
  sent = triage.encode(Label { report: 41, revision: 0 }, sections, Budget { messages: 14 })
  for text in sent.messages[..12] { _ = inbox.receive(text) }
  expect inbox.read(sent.edition).sections == contents

  inbox.finish(sent.edition)
  for text in sent.messages[12..] { expect inbox.receive(text) fails :finished }
  expect inbox.editions().is_empty()
  expect inbox.request(sent.edition) fails :finished
}

const totals = "cholera 3"
const detail = "x".repeat(260)

fn short_report(revision: u32 = 0, content: Str = totals) -> Encoded {
  sections = [Section { content }, Section { content: detail }]
  sent = triage.encode(Label { report: 41, revision }, sections, Budget { messages: 5 })
  expect sent.edition.thresholds == [1, 3]
  sent
}

fn holding(sent: Encoded, count: Size) -> Inbox {
  var inbox = Inbox()
  for text in sent.messages[..count] { _ = inbox.receive(text) }
  inbox
}

fn texts(inbox: Inbox, sent: Encoded) -> List<Text> {
  inbox.read(sent.edition).sections.map(section => section.utf8_lossy())
}

test "a finished edition's messages and requests are refused, however many were held" {
  sent = short_report()
  var inbox = holding(sent, each(0..=5))
  inbox.finish(sent.edition)

  before = copy inbox
  for index in [3, 4, 0] { expect inbox.receive(sent.messages[index]) fails :finished }
  expect inbox == before and inbox.editions().is_empty()
  expect inbox.read(sent.edition) == Inbox().read(sent.edition)
  for rank in [none, some(0), some(1)] { expect inbox.request(sent.edition, rank) fails :finished }
  expect inbox.request(sent.edition, 2) fails :no_such_rank
}

test "finishing leaves another revision alone, and a draft with the same label" {
  sent = short_report()
  var inbox = holding(sent, 3)
  expect texts(inbox, sent) == [totals, detail]
  inbox.finish(sent.edition)

  (revision, content) = each((1, totals), (0, "cholera 2"))
  other = short_report(u32(revision), content)
  expect inbox.receive(other.messages[0]).edition == other.edition
  expect texts(inbox, other) == [content]
}

test "forgetting undoes finishing" {
  sent = short_report()
  var inbox = holding(sent, 3)
  inbox.finish(sent.edition)
  inbox.forget(sent.edition)
  expect not inbox.receive(sent.messages[3]).is_duplicate
  expect texts(inbox, sent) == [totals]
  expect inbox.read(sent.edition).pending[0].more_needed == 2
}

test "an edition that's only forgotten comes back, and is asked for" {
  sent = short_report()
  var inbox = holding(sent, 3), outbox = triage.Outbox()
  inbox.forget(sent.edition)
  for text in sent.messages[3..] { expect not inbox.receive(text).is_duplicate }

  outbox.keep(sent, 5)
  request = inbox.request(sent.edition) else panic("there's no request")
  expect outbox.answer(request).messages == [sent.messages[0]]
}
