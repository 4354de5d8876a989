// Reads reports while a bad text is held. It has its message's header, a changed slice and the
// right check digits, and arrives in place of that message.

import ./triage { Budget, Corrupt, Encoded, Inbox, Label, Pending, Reading, Section }
import ./message

const contents = [39, 73, 1065].map(size => List.filled_by(size, at => u8.wrap(at * at / 7 + size)))

// A column in the middle of each section.
const in_first = 7
const in_second = 21
const in_third = 73

fn sample() -> Encoded {
  sections = contents.map(content => Section { content })
  budget = Budget { messages: 14, characters: 163 }
  sent = triage.encode(Label { report: 41, revision: 0 }, sections, budget)
  expect sent.edition.thresholds == [3, 5, 12]
  sent
}

// Flips some bits of a message's slice, from one column on.
fn damaged(take sent: Encoded, index: Size, column: Size, flips: [u8] = [0x40]) -> Encoded {
  var bad = message.parse(sent.messages[index]) else panic("not a message")
  for at, bits in flips { bad.slice.bytes[column + at] ^= bits }
  sent.messages[index] = message.write(bad.edition, bad.slice)
  sent
}

fn inbox_of(texts: [Text]) -> Inbox {
  var inbox = Inbox()
  for text in texts {
    _ = inbox.receive(text) catch _ { panic("a text was refused") }
  }

  inbox
}

fn read(sent: Encoded, held: Size) -> Reading { inbox_of(sent.messages[..held]).read(sent.edition) }

fn two_sections(more_needed: Int) -> Reading {
  Reading { sections: contents[..2], pending: [Pending { rank: 2, threshold: 12, more_needed }] }
}

const whole = Reading { sections: contents, pending: [] }

test "a wrong byte in the first text's totals is repaired" {
  sent = damaged(sample(), 0, in_first)
  expect read(sent, 7) == two_sections(5)
  expect read(sent, each(13, 14)) == whole
}

test "a wrong byte in the last section is repaired once there's a message to spare" {
  sent = damaged(sample(), 0, in_third)
  expect read(sent, 11) == two_sections(1)
  expect read(sent, 13) == whole
}

test "a text that the totals show to be bad isn't used for the next section" {
  sent = damaged(damaged(sample(), 4, in_first), 4, in_second)
  expect read(sent, 5) fails Corrupt {}
  expect read(sent, 6) == two_sections(6)
}
