// Runs the largest reports through the built package, and prints how long each part takes.
import random
import triage { Budget, Inbox, Keyword, Label, Outbox, Section }

data Mismatch { rank: Size }
data CameBack {}
data TooSlow { taken: Duration }

fn round_trip(title: Str, sizes: [Size], budget: Budget, keyword: Keyword? = none) {
  var rng = random.new(1)
  contents = sizes.map(size => rng.bytes(size))
  sections = contents.map(content => Section { content })

  start = Clock.monotonic()
  sent = triage.encode(Label { report: 41, revision: 0 }, sections, budget, keyword)
  encoded_at = Clock.monotonic()

  // The last messages are the ones that take the most decoding.
  var inbox = Inbox(sent.keyword)
  for text in reverse sent.messages { _ = inbox.receive(text) }
  reading = inbox.read(sent.edition)
  decoded_at = Clock.monotonic()

  for rank, content in contents {
    if reading.sections[rank] != content { fail Mismatch { rank } }
  }

  Console.print("{title}: encoded in {encoded_at - start}, decoded in {decoded_at - encoded_at}")
  read_one_short(sent, contents)
  top_up(sent, contents)
  repair(sent, contents)
  finish(edit inbox, sent)
}

// Every message arrives again after the edition is finished.
fn finish(edit inbox: Inbox, sent: triage.Encoded) {
  start = Clock.monotonic()
  inbox.finish(sent.edition)
  for text in sent.messages {
    _ = inbox.receive(text) catch :finished { continue }
    fail CameBack {}
  }

  Console.print("  finished, and each message refused, in {Clock.monotonic() - start}")
}

// One message short of the whole report, there are the most spares to check.
fn read_one_short(sent: triage.Encoded, contents: [List<u8>]) {
  arrived = sent.edition.thresholds[contents.size - 1] - 1
  start = Clock.monotonic()
  var inbox = Inbox(sent.keyword)
  for text in sent.messages.last_items(arrived) { _ = inbox.receive(text) }
  reading = inbox.read(sent.edition)
  Console.print("  one short: {reading.sections.size} decoded in {Clock.monotonic() - start}")

  for rank, threshold in sent.edition.thresholds {
    if threshold <= arrived and reading.sections[rank] != contents[rank] { fail Mismatch { rank } }
  }
}

// Asking is slowest when one message short, and answering when all the others are extras.
fn top_up(sent: triage.Encoded, contents: [List<u8>]) {
  var inbox = Inbox(sent.keyword), outbox = Outbox()
  arrived = sent.edition.thresholds[contents.size - 1] - 1
  for text in sent.messages.last_items(arrived) { _ = inbox.receive(text) }

  start = Clock.monotonic()
  outbox.keep(sent, sent.messages.size)
  kept_at = Clock.monotonic()
  request = inbox.request(sent.edition, extra: 256) else panic("a section is pending")
  asked_at = Clock.monotonic()
  answer = outbox.answer(request)
  Console.print(
    "  kept in {kept_at - start}, asked in {asked_at - kept_at} and {request.size} characters, "
      + "answered in {Clock.monotonic() - asked_at}"
  )

  for text in answer.messages { _ = inbox.receive(text) }
  reading = inbox.read(sent.edition)
  for rank, content in contents {
    if reading.sections[rank] != content { fail Mismatch { rank } }
  }
}

// Repair is slowest when the first spare is damaged, early in the last section.
fn repair(sent: triage.Encoded, contents: [List<u8>]) {
  needed = sent.edition.thresholds[contents.size - 1]
  var texts = sent.messages.reversed()
  spare = texts.get(needed) else return
  texts[needed] =
    damaged(spare, sent.keyword, spare.size - 3 - contents[contents.size - 1].size / needed)

  for held in needed + 1..=min(needed + 2, texts.size) {
    var inbox = Inbox(sent.keyword)
    for text in texts[..held] { _ = inbox.receive(text) }

    start = Clock.monotonic()
    reading = inbox.read(sent.edition)
    taken = Clock.monotonic() - start
    Console.print("  {inbox.count(sent.edition) - needed} to spare: repaired in {taken}")

    if sent.messages[0].size <= 160 and taken >= 1s { fail TooSlow { taken } }
    for rank, content in contents {
      if reading.sections[rank] != content { fail Mismatch { rank } }
    }
  }
}

// Changes one character and the check digits at random, until they agree again.
fn damaged(text: Str, keyword: Keyword?, at: Size) -> Text {
  var bytes = copy text.bytes, rng = random.new(2)
  loop {
    for place in [at, text.size - 2, text.size - 1] { bytes[place] = u8(rng.between('!', 'z')) }
    changed = bytes.utf8_lossy()
    var inbox = Inbox(keyword)
    _ = inbox.receive(changed) catch _ { continue }
    if changed != text { return changed }
  }
}

fn main() {
  round_trip("4 sections in 12 texts", [24, 110, 260, 420], Budget { messages: 12 })
  round_trip("1 section that fills 256 texts", [256 * 116 - 3], Budget { messages: 256 })
  round_trip("1 section that needs 254 of them", [254 * 115 - 3], Budget { messages: 256 })
  round_trip("60 sections in 256 texts", List.filled(60, 200), Budget { messages: 256 })
  round_trip("700 sections in 256 texts", List.filled(700, 1), Budget { messages: 256 })

  // An SMS can be joined from up to 255 parts of 153 characters.
  longest = Budget { messages: 256, characters: 255 * 153 }
  round_trip("5 MB in 256 of the longest texts", List.filled(50, 100_000), longest)

  keyword = Keyword("HEALTHREPORT")
  round_trip("254 of 256 texts, with a keyword", [254 * 104 - 3], Budget { messages: 256 }, keyword)
  round_trip("5 MB with a keyword", List.filled(50, 100_000), longest, keyword)
}
