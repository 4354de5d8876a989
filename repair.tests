// Reads reports while a bad text is held. It has its message's header, a changed slice and the
// right check digits, and arrives in place of that message.

import random
import ./samples {
  contents_of, damaged, encoded, holding, in_first, in_second, in_third, inbox_of, label,
  long_contents, long_report, read_as_text, stock, tiny_report, totals, up_to,
}
import ./triage { Budget, Encoded, Pending, Reading }

test "damage that gets past the check digits is repaired if the whole report has a spare" {
  sent = tiny_report()
  inbox = inbox_of(damaged(sent, 0, each(0..sent.edition.slice_size)).messages)
  expect read_as_text(inbox, sent) == [totals, stock]
}

test "that damage is caught though a message was lost" {
  sent = tiny_report()
  arrived = up_to(3, lost: [each(0..4)])
  bad_at = each(0..3)

  // The last column ends in padding, which the next test covers.
  column = each(0..sent.edition.slice_size - 1)
  inbox = holding(damaged(sent, arrived[bad_at], column), arrived)

  // The totals take five columns, which are decoded from just the first two messages to arrive.
  if column < 5 and bad_at == 2 {
    expect read_as_text(inbox, sent) == [totals, stock]
  } else {
    expect inbox.read(sent.edition) fails Corrupt { sections: [] }
  }
}

test "damage to the last column is caught, unless it only changes the padding" {
  sent = tiny_report()
  lost = each(0..4)
  bad = (lost + each(1..4)) % 4
  inbox = holding(damaged(sent, bad, sent.edition.slice_size - 1), up_to(3, lost: [lost]))

  // Messages 0 and 1 have the report's last two bytes as they are, and message 2 has the padding.
  if lost >= 2 and bad >= 2 {
    expect read_as_text(inbox, sent) == [totals, stock]
  } else {
    expect inbox.read(sent.edition) fails Corrupt { sections: [] }
  }
}

// Its thresholds are 3 and 7, so the totals can have spare messages while the stock is pending.
fn misled_report() -> Encoded {
  encoded(contents_of([totals, "ORS 1200, ".repeat(10)]), Budget { messages: 8, characters: 37 })
}

// Its first message, with `8FQ` damaged to `9FL`. Its check digits hold, and it says "cholera 9".
const misleading: Text = `0)irRx5yBBf1Kk9FL7nE(h2Vb0,-1DG4r/66K`

test "totals that the spare messages contradict aren't returned" {
  sent = misled_report()
  var inbox = inbox_of([misleading] + sent.messages[1..4])
  expect read_as_text(inbox, sent) fails Corrupt { sections: [] }
  for text in sent.messages[4..6] {
    _ = inbox.receive(text)
    expect read_as_text(inbox, sent) == [totals]
  }
}

test "a bad message that arrives late is overruled once there's another spare" {
  sent = misled_report()
  var inbox = inbox_of(sent.messages[1..4] + [misleading])
  expect inbox.read(sent.edition) fails Corrupt { sections: [] }
  for text in sent.messages[4..6] {
    _ = inbox.receive(text)
    expect read_as_text(inbox, sent) == [totals]
  }
}

test "a report is read whether its one bad message came first or last" {
  sent = misled_report()
  inbox = inbox_of(each([misleading] + sent.messages[1..], sent.messages[1..] + [misleading]))
  expect read_as_text(inbox, sent) == [totals, "ORS 1200, ".repeat(10)]
}

// The long report with three more characters, which bring its second threshold down to 5. Five
// messages then leave the totals two to spare, and the second section none. The forgeries below
// were found for this layout.
fn wide_report() -> Encoded {
  sent = encoded(long_contents, Budget { messages: 14, characters: 163 })
  expect sent.edition.thresholds == [3, 5, 12]
  sent
}

fn read(sent: Encoded, held: Size) -> Reading { inbox_of(sent.messages[..held]).read(sent.edition) }

// Returns the sections that come with `Corrupt`, or none if the reading succeeds.
fn salvaged(sent: Encoded, held: Size) -> List<List<u8>>? {
  _ = read(sent, held) catch corrupt { return corrupt.sections }
  none
}

fn first(count: Size) -> List<List<u8>>? { copy long_contents[..count] }

fn two_sections(more_needed: Int) -> Reading {
  Reading {
    sections: long_contents[..2],
    pending: [Pending { rank: 2, threshold: 12, more_needed }],
  }
}

const whole = Reading { sections: long_contents, pending: [] }

test "a wrong byte in the first text's totals is repaired" {
  sent = damaged(wide_report(), 0, in_first)
  expect read(sent, 7) == two_sections(5)
  expect read(sent, each(13, 14)) == whole
}

test "a wrong byte in the last section is repaired once there's a message to spare" {
  sent = damaged(wide_report(), 0, in_third)
  expect read(sent, 11) == two_sections(1)
  expect salvaged(sent, 12) == first(2)
  expect read(sent, 13) == whole
}

test "a text that the totals show to be bad isn't used for the next section" {
  sent = damaged(damaged(wide_report(), 4, in_first), 4, in_second)
  expect salvaged(sent, 5) == first(1)
  expect read(sent, 6) == two_sections(6)
}

test "a slice that's wrong in every byte is left out, wherever it comes" {
  good = wide_report()
  index = each(0..14)
  var sent = damaged(good, index, 0, List.filled(good.edition.slice_size, u8(0xa5)))
  sent.messages.swap(index, each(0..14))
  expect read(sent, 14) == whole
}

test "one spare doesn't show which text is bad" {
  expect salvaged(damaged(wide_report(), 0, in_first), 4) == first(0)
}

test "the good copy of a bad text is still a conflict" {
  sent = wide_report()
  var inbox = inbox_of(damaged(sent, 0, in_first).messages)
  expect inbox.receive(sent.messages[0]) fails :conflict
  expect inbox.count(sent.edition) == 14
  expect inbox.read(sent.edition) == whole
}

test "totals that were forged to match the fingerprint are overruled" {
  // A search found these changes.
  sent = damaged(wide_report(), 0, 1, [1, 239, 68, 195])
  var forged = copy long_contents
  for at, bits in [1, 239, 68, 195] { forged[0][2 + 3 * at] ^= u8(bits) }
  expect sender.fingerprint(Stream(forged.map(section => section[..]))) == sent.edition.fingerprint

  expect salvaged(sent, 12) == first(2)
  expect read(sent, each(13, 14)) == whole
}

test "repair doesn't choose between two reports that match the fingerprint" {
  // A search found these changes too.
  var sent = damaged(wide_report(), 0, 60, [0, 204, 6, 48])
  expect read(sent, 12) != whole

  sent.messages.swap(0, each(0..13))
  expect salvaged(sent, 13) == first(2)
  expect read(sent, 14) == whole
}

test "repairs that differ only in their padding are the same report" {
  sent = wide_report()
  expect read(damaged(sent, each(0..13), sent.edition.slice_size - 1), 13) == whole
}

test "Corrupt carries no section that two texts have wrong" {
  (column, trusted) = each((in_first, 0), (in_second, 1), (in_third, 2))
  sent = damaged(damaged(wide_report(), 0, column), 1, column + 1)
  expect salvaged(sent, 14) == first(trusted)
}

test "Corrupt stops at the section where a second bad text shows" {
  expect salvaged(damaged(damaged(wide_report(), 0, in_first), 1, in_second), 14) == first(1)
}

test "Corrupt carries no section of a whole report that fails its fingerprint" {
  sent = long_report()
  right = sent.edition
  edition = Edition(right.label, 14, right.thresholds, right.fingerprint ^ 1, right.slice_size)
  messages = sent.messages
    .filter_map(text => message.parse(text))
    .map(parsed => message.write(edition, parsed.slice))
  expect salvaged(Encoded { edition, messages }, 14) == first(0)

  // Without two to spare for the last section, the others are still carried.
  expect salvaged(Encoded { edition, messages }, each(12, 13)) == first(2)
}

test "nor does it when two bad spares put the blame on a good text" {
  var sent = wide_report(), draft = copy long_contents
  draft[2][500] ^= 1
  slices = columns.spread(Stream(draft.map(section => section[..])), sent.edition.thresholds, 14)
  for index in 12..14 {
    sent.messages[index] = message.write(sent.edition, slices[index])
  }

  expect salvaged(sent, 14) == first(0)
}

test "the fingerprint overrules any number of bad spares" {
  var sent = wide_report(), rng = random.new(each(0..20))
  for index in 12..14 {
    sent = damaged(sent, index, 0, rng.bytes(sent.edition.slice_size))
  }

  for index in 3..each(3, 12) { sent = damaged(sent, index, 0, rng.bytes(in_first)) }
  expect read(sent, 14) == whole
}

// Spreads sections over 256 messages at any thresholds, and returns `count` of them, in any order.
fn shuffled(
  sections: [List<u8>],
  thresholds: [Threshold],
  count: Size,
  edit rng: random.Rng,
) -> Encoded {
  stream = Stream(sections.map(section => section[..]))
  slices = rng.sample(columns.spread(stream, thresholds, 256), count)
  edition = Edition(label, 256, thresholds, sender.fingerprint(stream), slices[0].bytes.size)
  Encoded { edition, messages: slices.map(slice => message.write(edition, slice)) }
}

test "two overruled texts aren't used for a section that has nothing to spare" {
  var rng = random.new(1)
  var sent = shuffled(long_contents, [3, 7, 12], 15, edit rng)
  for index in 5..7 {
    sent = damaged(damaged(sent, index, in_first), index, in_second)
  }

  expect salvaged(sent, 7) == first(0)
  expect read(sent, 6).sections == long_contents[..1]
}

type Few = Int where 1 <= it <= 6

test "any one bad text is survived, at every arrival" (count: Few, faults: Few, seed: Int) {
  var rng = random.new(seed)
  sections = List.filled_by(count, _ => rng.bytes(rng.below(1 << rng.below(9))))
  thresholds = List.filled_by(count, _ => Threshold(rng.between(1, 9))).sorted()
  var sent = shuffled(sections, thresholds, thresholds[count - 1] + 3, edit rng)
  bad = rng.below(sent.messages.size)
  wrong = Set.of(List.filled_by(faults, _ => rng.below(sent.edition.slice_size))).keys().sorted()
  for column in wrong { sent = damaged(sent, bad, column, [u8(rng.between(1, 255))]) }

  // This many sections end before the first wrong column.
  ends = Stream(sections.map(section => section[..])).ends
  var intact = 0
  while columns.count(ends[..=intact], thresholds[..=intact]) <= wrong[0] { intact += 1 }

  for held in bad + 1..=sent.messages.size {
    reached = thresholds.count(threshold => threshold <= held)
    trusted = copy sections[..thresholds.count(threshold => threshold + 2 <= held)]
    is_complete = reached == count
    all_have_spares = not thresholds.has(held)
    spares_at_damage = held - thresholds[intact]

    if spares_at_damage < 0 or (all_have_spares and (is_complete or spares_at_damage >= 2)) {
      expect read(sent, held).sections == sections[..reached]
    } else if not is_complete and spares_at_damage >= 1 {
      expect salvaged(sent, held) == some(trusted)
    } else if salvaged(sent, held) is some(carried) {
      expect carried == trusted
    } else {
      // With nothing to spare, only the fingerprint can vouch for a section.
      vouched = if is_complete { count } else { intact }
      expect read(sent, held).sections[..vouched] == sections[..vouched]
    }
  }
}

// Sends four sections at random thresholds. The third gets this many spares, and the last is
// pending.
fn with_spares(contents: [List<u8>], spares: Size, edit rng: random.Rng) -> Encoded {
  thresholds = List.filled_by(3, _ => Threshold(rng.between(1, 40))).sorted() + [256]
  shuffled(contents, thresholds, thresholds[2] + spares, edit rng)
}

test "no few bad texts pass off a wrong section that has spares" (bad_count: Few, seed: Int) {
  var rng = random.new(seed)
  contents = List.filled_by(4, _ => rng.bytes(rng.below(150)))
  var sent = with_spares(contents, 2 * bad_count - 1, edit rng)
  for _ in 0..bad_count {
    bad = rng.below(sent.messages.size)
    column = rng.below(sent.edition.slice_size)
    sent = damaged(sent, bad, column, [u8(rng.between(1, 255))])
  }

  reading = inbox_of(sent.messages).read(sent.edition) catch corrupt {
    expect corrupt.sections == contents[..corrupt.sections.size]
    return
  }

  expect reading.sections == contents[..3]
}

test "bad spares can't take a section away from as many good ones" (bad_count: Few, seed: Int) {
  var rng = random.new(seed)
  contents = List.filled_by(4, _ => rng.bytes(rng.below(150)))
  var sent = with_spares(contents, 2 * bad_count, edit rng)
  spares = up_to(sent.messages.size - 1).last_items(2 * bad_count)
  for bad in rng.sample(spares, bad_count) {
    flips = rng.bytes(sent.edition.slice_size)
    sent = damaged(sent, bad, 0, flips)
  }

  expect inbox_of(sent.messages).read(sent.edition).sections == contents[..3]
}

// Well-formed messages of one edition, whose slices are random.
fn nonsense(thresholds: [Threshold], size: Size, seed: Int) -> (Edition, List<Text>) {
  edition = Edition(label, thresholds[1], thresholds, 0, size)
  var rng = random.new(seed)
  texts = List.filled_by(edition.message_count, index => {
    message.write(edition, Slice { index: u8(index), bytes: rng.bytes(size) })
  })

  (edition, texts)
}

test "well-formed messages with any slices can be read without a panic" (
  low: Threshold,
  high: Threshold,
  size: u8,
  seed: Int,
) {
  (edition, texts) = nonsense([low, high].sorted(), size, seed)
  inbox = inbox_of(texts)
  expect inbox.read(edition) fails Corrupt { .. }
  _ = inbox.read(edition) catch corrupt {
    expect corrupt.sections.size <= Int((high - low).abs() >= 2)
  }
}

test "with many bad texts, all but one can agree on a section by chance, and it's carried" {
  (edition, texts) = nonsense([254, 256], 1, 2)
  inbox = inbox_of(texts)
  carried = (inbox.read(edition).sections) catch corrupt { corrupt.sections }
  expect carried.size == 1

  var agreements = 0
  for at in 0..texts.size {
    reading = inbox_of(texts[..at] + texts[at + 1..]).read(edition) catch _ { continue }
    expect reading.sections == carried
    agreements += 1
  }

  expect agreements == 1
}
