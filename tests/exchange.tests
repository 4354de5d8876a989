// Tops reports up over a channel that loses messages, using only what the package's users can see.

import random
import triage { Answer, Budget, Inbox, MessageCount, Outbox }
import ../samples { ask, encoded, keeping, long_contents, long_report }

test "any section of any report is topped up by its last message, and no sooner" (
  first: List<u8>,
  rest: List<List<u8>>,
  messages: MessageCount,
  seed: Int,
) {
  contents = [first] + rest
  characters = 60 + 4 * rest.size + 3 * contents.sum(content => content.size) / messages
  sent = encoded(contents, Budget { messages, characters }, report: 7)

  var rng = random.new(seed), inbox = Inbox(), outbox = keeping(sent, messages)
  rank = rng.below(contents.size)
  for text in rng.sample(sent.messages, rng.below(sent.edition.thresholds[rank])) {
    _ = inbox.receive(text)
  }

  request = ask(inbox, sent, rank)
  for text in outbox.answer(request).messages {
    expect inbox.read(sent.edition).sections.size <= rank
    _ = inbox.receive(text)
  }

  expect inbox.read(sent.edition).sections[..=rank] == contents[..=rank]
  expect inbox.request(sent.edition, rank) is none
}

type Revision = Int where 0 <= it < 2
type Rank = Int where 0 <= it < 3
type Few = Int where 0 <= it < 8

// The last field of `ask` has a bit for each message of the answer, which is set if it's lost.
type Step =
  | ask(Revision, Rank, Few, u8)
  | keep(Revision, Few)
  | drop(Revision)
  | start_over(Revision)

test "requests and answers agree with a plain model" (steps: List<Step>) {
  contents = [5, 30, 200].map(size => List.filled(size, u8(7)))
  budget = Budget { messages: 8, characters: 80 }
  sent = [0, 1].map(at => encoded(contents, budget, report: 7, revision: u32(at)))

  var inbox = Inbox(), outbox = Outbox(), held = Set<Text>(), left: List<Size?> = [12, 12]
  for report in sent { outbox.keep(report, 12) }
  for step in steps {
    match step {
      :ask(revision, rank, extra, losses) => {
        edition = sent[revision].edition
        lacking = sent[revision].messages.filter(text => not held.has(text))
        need = edition.thresholds[rank] - (8 - lacking.size)
        expect (inbox.request(edition, rank, extra) is none) == (need <= 0)
        request = inbox.request(edition, rank, extra) else continue

        if left[revision] is some(allowance) {
          asked = lacking.first_items(need + extra)
          messages = asked.first_items(allowance)
          withheld = asked.size - messages.size
          expect outbox.answer(request) == Answer { edition, messages, withheld }
          left[revision] = allowance - messages.size
          for at, text in messages {
            if (losses >> at) & 1 == 1 { continue }
            _ = inbox.receive(text)
            held.add(text)
          }
        } else {
          expect outbox.answer(request) fails :not_kept(named) and named == edition
        }
      }
      :keep(revision, allowance) => {
        outbox.keep(sent[revision], allowance)
        left[revision] = allowance
      }
      :drop(revision) => {
        outbox.forget(sent[revision].edition)
        left[revision] = none
      }
      :start_over(revision) => {
        inbox.forget(sent[revision].edition)
        held.retain(text => not sent[revision].messages.has(text))
      }
    }

    for revision, report in sent {
      expect outbox.allowance(report.edition) == left[revision]
      expect outbox.editions().has(report.edition) == (left[revision] is not none)
    }
  }
}

test "with a fifth of texts lost, a report of 14 messages takes about 16 texts in all" {
  var rng = random.new(1), texts = 0
  sent = long_report()

  for _ in 0..500 {
    var inbox = Inbox(), outbox = keeping(sent, 100), sending = copy sent.messages
    loop {
      texts += sending.size
      for text in sending {
        if rng.below(5) > 0 { _ = inbox.receive(text) }
      }

      request = inbox.request(sent.edition) else break
      texts += 1
      sending = if rng.below(5) > 0 { outbox.answer(request).messages } else { [] }
    }

    expect inbox.read(sent.edition).sections == long_contents
  }

  expect (F64(texts) / 500.0).round() == 16.0
}
