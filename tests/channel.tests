// Sends reports over a channel that loses, repeats and reorders messages, using only what the
// package's users can see. The model just remembers which messages got through.

import random
import triage { Budget, Encoded, Inbox, MessageCount, TooLarge }
import ../samples { encoded, long_contents, long_report }

// Encodes a report in messages that have `spare` more characters than it needs.
fn with_room(revision: u32, contents: [List<u8>], messages: MessageCount, spare: Size) -> Encoded {
  var budget = Budget { messages, characters: 0 }
  _ = encoded(contents, budget, report: 7, revision: revision) catch TooLarge(too_large) {
    budget.characters = too_large.characters_needed + spare
  }

  sent = encoded(contents, budget, report: 7, revision: revision)
  expect sent.messages.size == messages
  expect sent.messages.all(text => text.size <= budget.characters)
  expect sent.edition.thresholds.is_sorted()
  sent
}

fn expect_reading(inbox: Inbox, sent: Encoded, contents: [List<u8>], arrived: Size) {
  reading = inbox.read(sent.edition)
  expect inbox.count(sent.edition) == arrived
  expect inbox.editions().count(edition => edition == sent.edition) == min(arrived, 1)
  expect reading.sections.size + reading.pending.size == contents.size
  for rank, threshold in sent.edition.thresholds {
    if arrived >= threshold {
      expect reading.sections[rank] == contents[rank]
    } else {
      expect reading.pending.has(triage.Pending {
        rank,
        threshold,
        more_needed: threshold - arrived,
      })
    }
  }
}

test "every set of up to 10 messages yields exactly the sections that it should" {
  var rng = random.new(1)
  messages = each(1..=10)
  contents = [12, 0, 45, 140].map(size => rng.bytes(size))
  sent = with_room(0, contents, messages, 20)
  for choice in 0..1 << messages {
    var inbox = Inbox()
    for index, text in sent.messages {
      if (choice >> index) & 1 == 1 { _ = inbox.receive(text) }
    }

    expect_reading(inbox, sent, contents, u64(choice).count_ones())
  }
}

test "any report is recovered at each threshold, and not before" (
  first: List<u8>,
  rest: List<List<u8>>,
  messages: MessageCount,
  spare: u8,
  seed: Int,
) {
  contents = [first] + rest
  sent = with_room(0, contents, messages, spare)
  thresholds = sent.edition.thresholds
  var texts = copy sent.messages, rng = random.new(seed), inbox = Inbox()
  rng.shuffle(edit texts)
  for at, text in texts {
    _ = inbox.receive(text)
    if thresholds.any(threshold => threshold == at + 1 or threshold == at + 2) {
      expect_reading(inbox, sent, contents, at + 1)
    }
  }

  expect_reading(inbox, sent, contents, messages)
}

test "an edition of any size is listed from its first message, in order of arrival" {
  var inbox = Inbox(), expected = List<triage.Edition>()
  for messages in reverse 1..=256 {
    sent = with_room(0, [[1, 2, 3]], messages, 0)
    _ = inbox.receive(sent.messages[messages - 1])
    expected.push(sent.edition)
  }

  expect inbox.editions() == expected
}

// The sender forgot to give the last one a new revision number.
type Version = original | corrected | relabeled | unlabeled
type Index = Int where 0 <= it < 6
type Step = deliver(Version, Index) | garble(Version, Index, u8) | forget(Version) | finish(Version)

test "revisions that arrive jumbled are never mixed" (steps: List<Step>) {
  var rng = random.new(2)
  totals = rng.bytes(10)
  contents = [rng.bytes(90), rng.bytes(90), rng.bytes(90)].map(detail => [totals, detail])
  reports = [(0, contents[0]), (1, contents[1]), (2, contents[1]), (2, contents[2])]
  sent = reports.map(((revision, sections)) => with_room(u32(revision), sections, 6, 15))

  var inbox = Inbox(), model = Set<(Version, Int)>(), finished = Set<Version>()
  for step in steps {
    match step {
      :deliver(version, index) if finished.has(version) => {
        expect inbox.receive(sent[Int(version)].messages[index]) fails :finished
      }
      :deliver(version, index) => {
        arrival = inbox.receive(sent[Int(version)].messages[index])
        expect arrival.edition == sent[Int(version)].edition
        expect arrival.is_duplicate == model.has((version, index))
        model.add((version, index))
      }
      :garble(version, index, place) => {
        var bytes = copy sent[Int(version)].messages[index].bytes
        at = Int(place) % bytes.size
        bytes[at] = if bytes[at] == 'x' { 'y' } else { 'x' }
        expect inbox.receive(bytes.utf8_lossy()) fails :unreadable
      }
      :forget(version) => {
        inbox.forget(sent[Int(version)].edition)
        model.retain(key => key.0 != version)
        finished.swap_remove(version)
      }
      :finish(version) => {
        inbox.finish(sent[Int(version)].edition)
        model.retain(key => key.0 != version)
        finished.add(version)
      }
    }

    for version in Version.all {
      arrived = model.count(key => key.0 == version)
      expect_reading(inbox, sent[Int(version)], reports[Int(version)].1, arrived)
      expect (inbox.request(sent[Int(version)].edition) fails :finished) == finished.has(version)
    }
  }
}

test "a typical report's header and check digits take 14 characters" {
  var rng = random.new(3)
  contents = [24, 110, 260, 420].map(size => rng.bytes(size))
  sent = encoded(contents, Budget { messages: 12 })
  slice_characters = (sent.edition.slice_size * 14).ceil_div(11)
  expect sent.messages.all(text => text.size - slice_characters <= 14)
}

// GSM 03.38's basic set, in the order of its codes.
const gsm = (
  "@£$¥èéùìòÇ\nØø\rÅåΔ_ΦΓΛΩΠΨΣΘΞ\u{1b}ÆæßÉ"
    + ` !"#¤%&'()*+,-./0123456789:;<=>?`
    + "¡ABCDEFGHIJKLMNOPQRSTUVWXYZÄÖÑÜ§"
    + "¿abcdefghijklmnopqrstuvwxyzäöñüà"
).char_list()

// What arrives if a gateway takes each ASCII code for a GSM one.
fn through_gateway(text: Str) -> Text { text.bytes.map(code => "{gsm[code]}").join("") }

test "that gateway changes no message" (revision: u32, content: List<u8>, messages: MessageCount) {
  expect through_gateway("@$_z") == "¡¤§z"
  for text in with_room(revision, [content], messages, 0).messages {
    expect through_gateway(text) == text
  }
}

test "a report gets through a gateway that mistakes ASCII for GSM" {
  sent = long_report()
  var inbox = Inbox()
  for text in sent.messages { expect inbox.receive(through_gateway(text)) succeeds }
  expect_reading(inbox, sent, long_contents, 14)

  for text in sent.messages {
    for at in 0..text.size {
      for character in ["@", "$", "_"] {
        expect inbox.receive("{text[..at]}{character}{text[at + 1..]}") fails :unreadable
      }
    }
  }
}

test "160 characters hold 124 bytes: a header of 4, a size and a section of 119" {
  var rng = random.new(5), inbox = Inbox()
  content = each(rng.bytes(119), List.filled(119, u8(255)))
  sent = encoded([content], Budget { messages: 1, characters: 160 }, report: 0)
  _ = inbox.receive(sent.messages[0])
  expect_reading(inbox, sent, [content], 1)
}
