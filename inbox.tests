import ./plan { Budget }
import ./samples {
  contents_of, damaged, encoded, inbox_of, read_as_text, stock, tiny_budget, tiny_contents,
  tiny_report, totals,
}

test "sections appear as messages arrive, and the rest are listed" {
  sent = tiny_report()
  var inbox = Inbox()
  expect inbox.receive(sent.messages[3]) == Arrival { edition: sent.edition, is_duplicate: false }
  expect read_as_text(inbox, sent).is_empty()
  expect inbox.read(sent.edition).pending == [
    Pending { rank: 0, threshold: 2, more_needed: 1 },
    Pending { rank: 1, threshold: 3, more_needed: 2 },
  ]

  _ = inbox.receive(sent.messages[1])
  expect read_as_text(inbox, sent) == [totals]
  expect inbox.read(sent.edition).pending == [Pending { rank: 1, threshold: 3, more_needed: 1 }]

  _ = inbox.receive(sent.messages[2])
  expect read_as_text(inbox, sent) == [totals, stock]
  expect inbox.read(sent.edition).pending.is_empty()
}

test "a duplicate doesn't count, even with a line end" {
  sent = tiny_report()
  var inbox = inbox_of(sent.messages[..1])
  expect inbox.receive(sent.messages[0]).is_duplicate
  expect inbox.receive("{sent.messages[0]}\n").is_duplicate
  expect inbox.count(sent.edition) == 1 and read_as_text(inbox, sent).is_empty()
}

test "another revision, report, content or budget is kept apart" {
  sent = tiny_report()
  other = each(
    tiny_report(revision: 1),
    encoded(tiny_contents, tiny_budget, report: 42),
    encoded(contents_of(["cholera 8", stock]), tiny_budget),
    encoded(tiny_contents, Budget { messages: 5, characters: 33 }),
    encoded(tiny_contents, Budget { messages: 4, characters: 40 }),
  )

  inbox = inbox_of([sent.messages[0], other.messages[1], other.messages[2]])
  expect inbox.editions() == [sent.edition, other.edition]
  expect inbox.count(sent.edition) == 1 and read_as_text(inbox, sent).is_empty()
}

test "a refused text changes nothing" {
  sent = tiny_report()
  var inbox = inbox_of(sent.messages[..2])
  expect inbox.receive("Please call the depot") fails :unreadable
  expect inbox.receive(sent.messages[2][..20]) fails :unreadable
  expect inbox.receive(damaged(sent, 0, 3).messages[0]) fails :conflict
  expect inbox == inbox_of(sent.messages[..2])
}

test "an edition can be forgotten, and received again" {
  sent = tiny_report()
  others = [1, 2].map(revision => encoded(tiny_contents[..1], tiny_budget, revision: u32(revision)))
  var inbox = inbox_of(sent.messages + others[0].messages + others[1].messages)
  inbox.forget(sent.edition)
  expect inbox.editions() == [others[0].edition, others[1].edition]
  expect inbox.read(sent.edition).pending.size == 2
  expect not inbox.receive(sent.messages[0]).is_duplicate
}

test "a finished edition's message is refused as finished, even if it would conflict" {
  sent = tiny_report()
  var inbox = inbox_of(sent.messages)
  inbox.finish(sent.edition)
  expect inbox.receive(damaged(sent, 0, 3).messages[0]) fails :finished
}
