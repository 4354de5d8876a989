// Runs the largest reports through the built package, and prints how long each part takes.
import random
import triage { Budget, Inbox, Label, Section }

data Mismatch { rank: Size }

fn round_trip(title: Str, sizes: [Size], budget: Budget) {
  var rng = random.new(1)
  contents = sizes.map(size => rng.bytes(size))
  sections = contents.map(content => Section { content })

  start = Clock.monotonic()
  sent = triage.encode(Label { report: 41, revision: 0 }, sections, budget)
  encoded_at = Clock.monotonic()

  // The last messages are the ones that take the most decoding.
  var inbox = Inbox()
  for text in reverse sent.messages { _ = inbox.receive(text) }
  reading = inbox.read(sent.edition)
  decoded_at = Clock.monotonic()

  for rank, content in contents {
    if reading.sections[rank] != content { fail Mismatch { rank } }
  }

  Console.print("{title}: encoded in {encoded_at - start}, decoded in {decoded_at - encoded_at}")
  read_one_short(sent, contents)
}

// One message short of the whole report, there are the most spares to check.
fn read_one_short(sent: triage.Encoded, contents: [List<u8>]) {
  arrived = sent.edition.thresholds[contents.size - 1] - 1
  start = Clock.monotonic()
  var inbox = Inbox()
  for text in sent.messages.last_items(arrived) { _ = inbox.receive(text) }
  reading = inbox.read(sent.edition)
  Console.print("  one short: {reading.sections.size} decoded in {Clock.monotonic() - start}")

  for rank, threshold in sent.edition.thresholds {
    if threshold <= arrived and reading.sections[rank] != contents[rank] { fail Mismatch { rank } }
  }
}

fn main() {
  round_trip("4 sections in 12 texts", [24, 110, 260, 420], Budget { messages: 12 })
  round_trip("1 section that fills 256 texts", [256 * 116 - 3], Budget { messages: 256 })
  round_trip("60 sections in 256 texts", List.filled(60, 200), Budget { messages: 256 })
  round_trip("700 sections in 256 texts", List.filled(700, 1), Budget { messages: 256 })

  // An SMS can be joined from up to 255 parts of 153 characters.
  longest = Budget { messages: 256, characters: 255 * 153 }
  round_trip("5 MB in 256 of the longest texts", List.filled(50, 100_000), longest)
}
