import ./inbox { Inbox }
import ./plan { Budget }
import ./samples {
  ask, damaged, encoded, holding, in_first, in_third, keeping, long_contents, long_report,
  short_report, up_to,
}

fn answer_of(sent: Encoded, indexes: [Int], withheld: Size = 0) -> Answer {
  Answer { edition: sent.edition, messages: indexes.map(index => sent.messages[index]), withheld }
}

fn after_four_losses(sent: Encoded) -> Inbox { holding(sent, up_to(13, lost: [1, 4, 8, 13])) }

test "two messages top up a report that lost four" {
  sent = long_report()
  var inbox = after_four_losses(sent), outbox = keeping(sent)
  expect ask(inbox, sent).size <= 24

  answer = outbox.answer(ask(inbox, sent))
  expect answer == answer_of(sent, [1, 4])
  expect outbox.allowance(sent.edition) == 18
  expect outbox.answer(ask(inbox, sent, extra: 1)) == answer_of(sent, [1, 4, 8])
  expect outbox.answer(ask(inbox, sent, extra: 5)) == answer_of(sent, [1, 4, 8, 13])

  for text in answer.messages { _ = inbox.receive(text) }
  expect inbox.read(sent.edition).sections == long_contents
  expect inbox.request(sent.edition) is none
}

test "an urgent section can be topped up by itself, or from nothing" {
  sent = long_report()
  var inbox = holding(sent, [2, 9, 11, 13]), outbox = keeping(sent)
  expect outbox.answer(ask(inbox, sent, 1)) == answer_of(sent, [0, 1])
  inbox.forget(sent.edition)
  expect outbox.answer(ask(inbox, sent, 0)) == answer_of(sent, [0, 1, 2])
}

test "a repeated request is answered until the allowance is spent" {
  sent = long_report()
  text = ask(after_four_losses(sent), sent)
  var outbox = keeping(sent, 3)
  expect outbox.answer(text) == answer_of(sent, [1, 4])
  expect outbox.answer(text) == answer_of(sent, [1], withheld: 1)
  expect outbox.answer(text) == answer_of(sent, [], withheld: 2)

  outbox.keep(sent, 2)
  expect outbox.answer(text) == answer_of(sent, [1, 4])
  expect outbox.allowance(sent.edition) == 0 and outbox.editions() == [sent.edition]
}

test "an extra gets round a message that's always lost" {
  sent = long_report()
  var inbox = holding(sent, up_to(13, lost: [1, 8, 13])), outbox = keeping(sent, 20)
  for _ in 0..2 {
    expect outbox.answer(ask(inbox, sent)) == answer_of(sent, [1])
  }

  answer = outbox.answer(ask(inbox, sent, extra: 1))
  expect answer == answer_of(sent, [1, 8])
  expect outbox.allowance(sent.edition) == 16

  _ = inbox.receive(answer.messages[1])
  expect inbox.read(sent.edition).sections == long_contents
  expect inbox.request(sent.edition) is none
}

test "an edition with an allowance of 0 is kept until it's forgotten" {
  sent = short_report()
  text = ask(Inbox(), sent)
  var outbox = keeping(sent, 0)
  expect outbox.answer(text) == answer_of(sent, [], withheld: 3)
  expect outbox.editions() == [sent.edition] and outbox.allowance(sent.edition) == 0

  for _ in 0..2 { outbox.forget(sent.edition) }
  expect outbox.editions().is_empty()
  expect outbox.answer(text) fails :not_kept(edition) and edition == sent.edition
}

test "keeping a report again replaces its allowance, and leaves its place in the list" {
  sent = [0, 1, 2].map(revision => long_report(revision: u32(revision)))
  var outbox = Outbox()
  for report in sent { outbox.keep(report, 20) }
  outbox.keep(sent[1], 5)
  outbox.forget(sent[0].edition)
  expect outbox.editions() == [sent[1].edition, sent[2].edition]
  expect sent.map(report => outbox.allowance(report.edition)) == [none, 5, 20]
}

test "another revision, draft or budget never stands in" {
  sent = long_report()
  text = ask(after_four_losses(sent), sent)
  var draft = copy long_contents, outbox = Outbox()
  draft[2][500] ^= 1
  others = [
    long_report(revision: 1),
    encoded(draft, Budget { messages: 14 }),
    encoded(long_contents, Budget { messages: 16 }),
  ]
  for other in others { outbox.keep(other, 20) }

  before = copy outbox
  expect outbox.answer(text) fails :not_kept(edition) and edition == sent.edition
  expect outbox == before

  outbox.keep(long_report(), 20)
  expect outbox.answer(text) == answer_of(sent, [1, 4])

  outbox.forget(sent.edition)
  expect outbox.answer(text) fails :not_kept(again) and again == sent.edition
  expect outbox == before
}

test "a request isn't a message, and nothing else is a request" {
  sent = long_report()
  var inbox = after_four_losses(sent), outbox = keeping(sent)
  text = ask(inbox, sent)
  expect inbox.receive(text) fails :unreadable
  for other in sent.messages + [""] { expect outbox.answer(other) fails :unreadable }
  for at in 0..text.size {
    for code in u8(0)..=255 {
      changed = "{text[..at]}{Char(code)}{text[at + 1..]}"
      if changed != text { expect outbox.answer(changed) fails :unreadable }
    }
  }

  expect outbox == keeping(sent)
  expect outbox.answer(text + each("\n", "\r\n")) == answer_of(sent, [1, 4])
}

test "a bad text is made up for" {
  sent = long_report()
  bad = damaged(sent, 0, in_first)
  var outbox = keeping(sent)
  expect outbox.answer(ask(holding(bad, up_to(3)), sent, 0)) == answer_of(sent, [4])
  expect holding(bad, up_to(5)).request(sent.edition, 0) is none
  expect outbox.answer(ask(holding(bad, up_to(5)), sent, 1)) == answer_of(sent, [6])

  var inbox = holding(bad, up_to(6))
  expect inbox.read(sent.edition).pending[0].more_needed == 5
  answer = outbox.answer(ask(inbox, sent))
  expect answer == answer_of(sent, [7, 8, 9, 10, 11, 12])
  for text in answer.messages { _ = inbox.receive(text) }
  expect inbox.read(sent.edition).sections == long_contents
}

test "when every message is held and one is bad, the edition has to be forgotten" {
  sent = long_report(12)
  var inbox = holding(damaged(sent, 0, in_third), up_to(11)), outbox = keeping(sent)
  expect inbox.request(sent.edition, 1) is none
  expect inbox.request(sent.edition) fails :all_held
  inbox.forget(sent.edition)
  expect outbox.answer(ask(inbox, sent)) == answer_of(sent, up_to(11))
}

test "a report that has been rearranged isn't kept" {
  sent = long_report()
  var outbox = keeping(sent)
  revised = long_report(revision: 1)
  for texts in [copy sent.messages[..13], sent.messages.reversed(), revised.messages] {
    expect outbox.keep(Encoded { ..sent, messages: texts }, 5) fails Altered {}
  }

  expect outbox == keeping(sent)
}
