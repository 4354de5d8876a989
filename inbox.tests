import random
import ./message { Label }
import ./plan { Budget }
import ./sender { Encoded, Section }

const label = Label { report: 41, revision: 0 }
const budget = Budget { messages: 4, characters: 33 }
const totals = "cholera 3"
const stock = "ORS 1200, zinc 340, amoxicillin 75"

fn encoded(name: Label, contents: [Str], limits: Budget) -> Encoded {
  sender.encode(name, contents.map(content => Section { content }), limits)
}

// Its thresholds are 2 and 3.
fn sample() -> Encoded { encoded(label, [totals, stock], budget) }

fn inbox_of(texts: [Text]) -> Inbox {
  var inbox = Inbox()
  for text in texts { _ = inbox.receive(text) }
  inbox
}

fn Inbox.texts(self, edition: Edition) -> List<Text> {
  @read(edition).sections.map(section => section.utf8_lossy())
}

// Changes a byte of a message's slice, and makes its check digits right again.
fn forged(text: Str, at: Size) -> Text {
  var changed = message.parse(text) else panic("not a message")
  changed.slice.bytes[at] ^= 0x40
  message.write(changed.edition, changed.slice)
}

test "sections appear as messages arrive, and the rest are listed" {
  sent = sample()
  var inbox = Inbox()
  expect inbox.receive(sent.messages[3]) == Arrival { edition: sent.edition, is_duplicate: false }
  expect inbox.texts(sent.edition).is_empty()
  expect inbox.read(sent.edition).pending == [
    Pending { rank: 0, threshold: 2, more_needed: 1 },
    Pending { rank: 1, threshold: 3, more_needed: 2 },
  ]

  _ = inbox.receive(sent.messages[1])
  expect inbox.texts(sent.edition) == [totals]
  expect inbox.read(sent.edition).pending == [Pending { rank: 1, threshold: 3, more_needed: 1 }]

  _ = inbox.receive(sent.messages[2])
  expect inbox.texts(sent.edition) == [totals, stock]
  expect inbox.read(sent.edition).pending.is_empty()
}

test "a duplicate doesn't count, even with a line end" {
  sent = sample()
  var inbox = inbox_of(sent.messages[..1])
  expect inbox.receive(sent.messages[0]).is_duplicate
  expect inbox.receive("{sent.messages[0]}\n").is_duplicate
  expect inbox.count(sent.edition) == 1 and inbox.texts(sent.edition).is_empty()
}

test "another revision, report, content or budget is kept apart" {
  sent = sample()
  other = each(
    encoded(Label { report: 41, revision: 1 }, [totals, stock], budget),
    encoded(Label { report: 42, revision: 0 }, [totals, stock], budget),
    encoded(label, ["cholera 8", stock], budget),
    encoded(label, [totals, stock], Budget { messages: 5, characters: 33 }),
    encoded(label, [totals, stock], Budget { messages: 4, characters: 40 }),
  )

  inbox = inbox_of([sent.messages[0], other.messages[1], other.messages[2]])
  expect inbox.editions() == [sent.edition, other.edition]
  expect inbox.count(sent.edition) == 1 and inbox.texts(sent.edition).is_empty()
}

test "a refused text changes nothing" {
  sent = sample()
  var inbox = inbox_of(sent.messages[..2])
  expect inbox.receive("Please call the depot") fails :unreadable
  expect inbox.receive(sent.messages[2][..20]) fails :unreadable
  expect inbox.receive(forged(sent.messages[0], 3)) fails :conflict
  expect inbox == inbox_of(sent.messages[..2])
}

test "damage that gets past the check digits is repaired if the whole report has a spare" {
  sent = sample()
  inbox =
    inbox_of([forged(sent.messages[0], each(0..sent.edition.slice_size))] + sent.messages[1..])
  expect inbox.texts(sent.edition) == [totals, stock]
}

test "that damage is caught though a message was lost" {
  sent = sample()
  var texts = copy sent.messages
  texts.remove(each(0..4))
  damaged = each(0..3)

  // The last column ends in padding, which the next test covers.
  column = each(0..sent.edition.slice_size - 1)
  texts[damaged] = forged(texts[damaged], column)

  // The totals take five columns, which are decoded from just the first two messages to arrive.
  if column < 5 and damaged == 2 {
    expect inbox_of(texts).texts(sent.edition) == [totals, stock]
  } else {
    expect inbox_of(texts).read(sent.edition) fails Corrupt { sections: [] }
  }
}

test "damage to the last column is caught, unless it only changes the padding" {
  sent = sample()
  lost = each(0..4)
  damaged = (lost + each(1..4)) % 4
  var texts = copy sent.messages
  texts[damaged] = forged(texts[damaged], sent.edition.slice_size - 1)
  texts.remove(lost)

  // Messages 0 and 1 have the report's last two bytes as they are, and message 2 has the padding.
  if lost >= 2 and damaged >= 2 {
    expect inbox_of(texts).texts(sent.edition) == [totals, stock]
  } else {
    expect inbox_of(texts).read(sent.edition) fails Corrupt { sections: [] }
  }
}

// Its thresholds are 3 and 7, so the totals can have spare messages while the stock is pending.
fn long_sample() -> Encoded {
  encoded(label, [totals, "ORS 1200, ".repeat(10)], Budget { messages: 8, characters: 37 })
}

// The first message, with `8FQ` damaged to `9FL`. Its check digits hold, and it says "cholera 9".
const misleading: Text = `0)irRx5yBBf1Kk9FL7nE(h2Vb0,-1DG4r/66K`

test "totals that the spare messages contradict aren't returned" {
  sent = long_sample()
  var inbox = inbox_of([misleading] + sent.messages[1..4])
  expect inbox.texts(sent.edition) fails Corrupt { sections: [] }
  for text in sent.messages[4..6] {
    _ = inbox.receive(text)
    expect inbox.texts(sent.edition) == [totals]
  }
}

test "a bad message that arrives late is overruled once there's another spare" {
  sent = long_sample()
  var inbox = inbox_of(sent.messages[1..4] + [misleading])
  expect inbox.read(sent.edition) fails Corrupt { sections: [] }
  for text in sent.messages[4..6] {
    _ = inbox.receive(text)
    expect inbox.texts(sent.edition) == [totals]
  }
}

test "a report is read whether its one bad message came first or last" {
  sent = long_sample()
  inbox = inbox_of(each([misleading] + sent.messages[1..], sent.messages[1..] + [misleading]))
  expect inbox.texts(sent.edition) == [totals, "ORS 1200, ".repeat(10)]
}

type Few = Int where 1 <= it <= 6

// Spreads four sections at random thresholds, except that the last needs every message.
fn shuffled_report(contents: [List<u8>], edit rng: random.Rng) -> (Edition, List<Slice>) {
  thresholds = List.filled_by(3, _ => Threshold(rng.between(1, 40))).sorted() + [256]
  stream = columns.Stream(contents.map(content => content[..]))
  var slices = columns.spread(stream, thresholds, 256)
  rng.shuffle(edit slices)
  (Edition(label, 256, thresholds, sender.fingerprint(stream), slices[0].bytes.size), slices)
}

test "no few bad messages pass off a wrong section that has spares" (bad_count: Few, seed: Int) {
  var rng = random.new(seed)
  contents = List.filled_by(4, _ => rng.bytes(rng.below(150)))
  (edition, slices) = shuffled_report(contents, edit rng)

  var held = copy slices[..edition.thresholds[2] + 2 * bad_count - 1]
  for _ in 0..bad_count {
    held[rng.below(held.size)].bytes[rng.below(edition.slice_size)] ^= u8(rng.between(1, 255))
  }

  inbox = inbox_of(held.map(slice => message.write(edition, slice)))
  reading = inbox.read(edition) catch corrupt {
    expect corrupt.sections == contents[..corrupt.sections.size]
    return
  }

  expect reading.sections == contents[..3]
}

test "bad spares can't take a section away from as many good ones" (bad_count: Few, seed: Int) {
  var rng = random.new(seed)
  contents = List.filled_by(4, _ => rng.bytes(rng.below(150)))
  (edition, slices) = shuffled_report(contents, edit rng)

  needed = edition.thresholds[2]
  var spares = copy slices[needed..needed + 2 * bad_count]
  for at in 0..bad_count { spares[at].bytes = rng.bytes(edition.slice_size) }
  rng.shuffle(edit spares)

  inbox = inbox_of((slices[..needed] + spares).map(slice => message.write(edition, slice)))
  expect inbox.read(edition).sections == contents[..3]
}

test "an edition can be forgotten, and received again" {
  sent = sample()
  others =
    [1, 2].map(revision => encoded(Label { report: 41, revision: u32(revision) }, [totals], budget))
  var inbox = inbox_of(sent.messages + others[0].messages + others[1].messages)
  inbox.forget(sent.edition)
  expect inbox.editions() == [others[0].edition, others[1].edition]
  expect inbox.read(sent.edition).pending.size == 2
  expect not inbox.receive(sent.messages[0]).is_duplicate
}

test "a finished edition's message is refused as finished, even if it would conflict" {
  sent = sample()
  var inbox = inbox_of(sent.messages)
  inbox.finish(sent.edition)
  expect inbox.receive(forged(sent.messages[0], 3)) fails :finished
}

// Well-formed messages of one edition, whose slices are random.
fn nonsense(thresholds: [Threshold], size: Size, seed: Int) -> (Edition, List<Text>) {
  edition = Edition(label, thresholds[1], thresholds, 0, size)
  var rng = random.new(seed)
  texts = List.filled_by(edition.message_count, index => {
    message.write(edition, Slice { index: u8(index), bytes: rng.bytes(size) })
  })

  (edition, texts)
}

test "well-formed messages with any slices can be read without a panic" (
  low: Threshold,
  high: Threshold,
  size: u8,
  seed: Int,
) {
  (edition, texts) = nonsense([low, high].sorted(), size, seed)
  inbox = inbox_of(texts)
  expect inbox.read(edition) fails Corrupt { .. }
  _ = inbox.read(edition) catch corrupt {
    expect corrupt.sections.size <= Int((high - low).abs() >= 2)
  }
}

test "with many bad texts, all but one can agree on a section by chance, and it's carried" {
  (edition, texts) = nonsense([254, 256], 1, 2)
  inbox = inbox_of(texts)
  carried = (inbox.read(edition).sections) catch corrupt { corrupt.sections }
  expect carried.size == 1

  var agreements = 0
  for at in 0..texts.size {
    reading = inbox_of(texts[..at] + texts[at + 1..]).read(edition) catch _ { continue }
    expect reading.sections == carried
    agreements += 1
  }

  expect agreements == 1
}
