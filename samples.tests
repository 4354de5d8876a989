// A report for the tests of topping up. Its thresholds are 3, 6 and 12.

import ./message
import ./triage { Budget, Encoded, Inbox, Label, MessageCount, Section }

pub const contents =
  [39, 73, 1065].map(size => List.filled_by(size, at => u8.wrap(at * at / 7 + size)))

// A column in the middle of each section.
pub const in_first = 7
pub const in_second = 20
pub const in_third = 70

pub fn encoded(sections: [List<u8>], revision: u32 = 0, messages: MessageCount = 14) -> Encoded {
  label = Label { report: 41, revision }
  triage.encode(label, sections.map(content => Section { content }), Budget { messages })
}

pub fn sample(messages: MessageCount = 14) -> Encoded {
  sent = encoded(contents, messages: messages)
  expect sent.edition.thresholds == [3, 6, 12]
  sent
}

// Changes a byte of a message's slice, and makes its check digits right again.
pub fn damaged(take sent: Encoded, index: Size, column: Size) -> Encoded {
  var bad = message.parse(sent.messages[index]) else panic("not a message")
  bad.slice.bytes[column] ^= 0x40
  sent.messages[index] = message.write(bad.edition, bad.slice)
  sent
}

pub fn holding(sent: Encoded, indexes: [Int]) -> Inbox {
  var inbox = Inbox()
  for index in indexes { _ = inbox.receive(sent.messages[index]) }
  inbox
}

// The indexes from 0 to `last`, less those that are lost.
pub fn up_to(last: Size, lost: [Int] = []) -> List<Int> {
  List.filled_by(last + 1, index => Int(index)).filter(index => not lost.has(index))
}
