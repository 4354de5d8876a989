// Reads reports while a bad text is held. It has its message's header, a changed slice and the
// right check digits, and arrives in place of that message.

import random
import ./samples {
  damaged, encoded, in_first, in_second, in_third, inbox_of, label, long_contents, long_report,
}
import ./triage { Budget, Encoded, Pending, Reading }

// The long report with three more characters, which bring its second threshold down to 5. Five
// messages then leave the totals two to spare, and the second section none. The forgeries below
// were found for this layout.
fn wide_report() -> Encoded {
  sent = encoded(long_contents, Budget { messages: 14, characters: 163 })
  expect sent.edition.thresholds == [3, 5, 12]
  sent
}

fn read(sent: Encoded, held: Size) -> Reading { inbox_of(sent.messages[..held]).read(sent.edition) }

// Returns the sections that come with `Corrupt`, or none if the reading succeeds.
fn salvaged(sent: Encoded, held: Size) -> List<List<u8>>? {
  _ = read(sent, held) catch corrupt { return corrupt.sections }
  none
}

fn first(count: Size) -> List<List<u8>>? { copy long_contents[..count] }

fn two_sections(more_needed: Int) -> Reading {
  Reading {
    sections: long_contents[..2],
    pending: [Pending { rank: 2, threshold: 12, more_needed }],
  }
}

const whole = Reading { sections: long_contents, pending: [] }

test "a wrong byte in the first text's totals is repaired" {
  sent = damaged(wide_report(), 0, in_first)
  expect read(sent, 7) == two_sections(5)
  expect read(sent, each(13, 14)) == whole
}

test "a wrong byte in the last section is repaired once there's a message to spare" {
  sent = damaged(wide_report(), 0, in_third)
  expect read(sent, 11) == two_sections(1)
  expect salvaged(sent, 12) == first(2)
  expect read(sent, 13) == whole
}

test "a text that the totals show to be bad isn't used for the next section" {
  sent = damaged(damaged(wide_report(), 4, in_first), 4, in_second)
  expect salvaged(sent, 5) == first(1)
  expect read(sent, 6) == two_sections(6)
}

test "a slice that's wrong in every byte is left out, wherever it comes" {
  good = wide_report()
  index = each(0..14)
  var sent = damaged(good, index, 0, List.filled(good.edition.slice_size, u8(0xa5)))
  sent.messages.swap(index, each(0..14))
  expect read(sent, 14) == whole
}

test "one spare doesn't show which text is bad" {
  expect salvaged(damaged(wide_report(), 0, in_first), 4) == first(0)
}

test "the good copy of a bad text is still a conflict" {
  sent = wide_report()
  var inbox = inbox_of(damaged(sent, 0, in_first).messages)
  expect inbox.receive(sent.messages[0]) fails :conflict
  expect inbox.count(sent.edition) == 14
  expect inbox.read(sent.edition) == whole
}

test "totals that were forged to match the fingerprint are overruled" {
  // A search found these changes.
  sent = damaged(wide_report(), 0, 1, [1, 239, 68, 195])
  var forged = copy long_contents
  for at, bits in [1, 239, 68, 195] { forged[0][2 + 3 * at] ^= u8(bits) }
  expect sender.fingerprint(Stream(forged.map(section => section[..]))) == sent.edition.fingerprint

  expect salvaged(sent, 12) == first(2)
  expect read(sent, each(13, 14)) == whole
}

test "repair doesn't choose between two reports that match the fingerprint" {
  // A search found these changes too.
  var sent = damaged(wide_report(), 0, 60, [0, 204, 6, 48])
  expect read(sent, 12) != whole

  sent.messages.swap(0, each(0..13))
  expect salvaged(sent, 13) == first(2)
  expect read(sent, 14) == whole
}

test "repairs that differ only in their padding are the same report" {
  sent = wide_report()
  expect read(damaged(sent, each(0..13), sent.edition.slice_size - 1), 13) == whole
}

test "Corrupt carries no section that two texts have wrong" {
  (column, trusted) = each((in_first, 0), (in_second, 1), (in_third, 2))
  sent = damaged(damaged(wide_report(), 0, column), 1, column + 1)
  expect salvaged(sent, 14) == first(trusted)
}

test "Corrupt stops at the section where a second bad text shows" {
  expect salvaged(damaged(damaged(wide_report(), 0, in_first), 1, in_second), 14) == first(1)
}

test "Corrupt carries no section of a whole report that fails its fingerprint" {
  sent = long_report()
  right = sent.edition
  edition = Edition(right.label, 14, right.thresholds, right.fingerprint ^ 1, right.slice_size)
  messages = sent.messages
    .filter_map(text => message.parse(text))
    .map(parsed => message.write(edition, parsed.slice))
  expect salvaged(Encoded { edition, messages }, 14) == first(0)

  // Without two to spare for the last section, the others are still carried.
  expect salvaged(Encoded { edition, messages }, each(12, 13)) == first(2)
}

test "nor does it when two bad spares put the blame on a good text" {
  var sent = wide_report(), draft = copy long_contents
  draft[2][500] ^= 1
  slices = columns.spread(Stream(draft.map(section => section[..])), sent.edition.thresholds, 14)
  for index in 12..14 {
    sent.messages[index] = message.write(sent.edition, slices[index])
  }

  expect salvaged(sent, 14) == first(0)
}

test "the fingerprint overrules any number of bad spares" {
  var sent = wide_report(), rng = random.new(each(0..20))
  for index in 12..14 {
    sent = damaged(sent, index, 0, rng.bytes(sent.edition.slice_size))
  }

  for index in 3..each(3, 12) { sent = damaged(sent, index, 0, rng.bytes(in_first)) }
  expect read(sent, 14) == whole
}

test "two overruled texts aren't used for a section that has nothing to spare" {
  var rng = random.new(1)
  var sent = shuffled(long_contents, [3, 7, 12], edit rng)
  for index in 5..7 {
    sent = damaged(damaged(sent, index, in_first), index, in_second)
  }

  expect salvaged(sent, 7) == first(0)
  expect read(sent, 6).sections == long_contents[..1]
}

type Few = Int where 1 <= it <= 6

// Sends sections at any thresholds, in messages of any indexes and in any order.
fn shuffled(sections: [List<u8>], thresholds: [Threshold], edit rng: random.Rng) -> Encoded {
  stream = Stream(sections.map(section => section[..]))
  slices = rng.sample(columns.spread(stream, thresholds, 256), thresholds[sections.size - 1] + 3)
  edition = Edition(label, 256, thresholds, sender.fingerprint(stream), slices[0].bytes.size)
  Encoded { edition, messages: slices.map(slice => message.write(edition, slice)) }
}

test "any one bad text is survived, at every arrival" (count: Few, faults: Few, seed: Int) {
  var rng = random.new(seed)
  sections = List.filled_by(count, _ => rng.bytes(rng.below(1 << rng.below(9))))
  thresholds = List.filled_by(count, _ => Threshold(rng.between(1, 9))).sorted()
  var sent = shuffled(sections, thresholds, edit rng)
  bad = rng.below(sent.messages.size)
  wrong = Set.of(List.filled_by(faults, _ => rng.below(sent.edition.slice_size))).keys().sorted()
  for column in wrong { sent = damaged(sent, bad, column, [u8(rng.between(1, 255))]) }

  // This many sections end before the first wrong column.
  ends = Stream(sections.map(section => section[..])).ends
  var intact = 0
  while columns.count(ends[..=intact], thresholds[..=intact]) <= wrong[0] { intact += 1 }

  for held in bad + 1..=sent.messages.size {
    reached = thresholds.count(threshold => threshold <= held)
    trusted = copy sections[..thresholds.count(threshold => threshold + 2 <= held)]
    is_complete = reached == count
    all_have_spares = not thresholds.has(held)
    spares_at_damage = held - thresholds[intact]

    if spares_at_damage < 0 or (all_have_spares and (is_complete or spares_at_damage >= 2)) {
      expect read(sent, held).sections == sections[..reached]
    } else if not is_complete and spares_at_damage >= 1 {
      expect salvaged(sent, held) == some(trusted)
    } else if salvaged(sent, held) is some(carried) {
      expect carried == trusted
    } else {
      // With nothing to spare, only the fingerprint can vouch for a section.
      vouched = if is_complete { count } else { intact }
      expect read(sent, held).sections[..vouched] == sections[..vouched]
    }
  }
}
