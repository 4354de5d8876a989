// The reports and helpers that the tests share.

import ./message
import ./triage { Budget, Encoded, Inbox, Keyword, Label, MessageCount, Outbox, Section }

pub const label = Label { report: 41, revision: 0 }

pub fn sections_of(contents: [List<u8>]) -> List<Section> {
  contents.map(content => Section { content })
}

pub fn encoded(
  contents: [List<u8>],
  budget: Budget,
  report: u32 = label.report,
  revision: u32 = label.revision,
  keyword: Keyword? = none,
) -> Encoded {
  triage.encode(Label { report, revision }, sections_of(contents), budget, keyword)
}

pub fn contents_of(texts: [Str]) -> List<List<u8>> { texts.map(text => copy text.bytes) }

pub const totals = "cholera 3"
pub const stock = "ORS 1200, zinc 340, amoxicillin 75"

// The tiny report has so few messages and columns that a test can try them all.
pub const tiny_contents = contents_of([totals, stock])
pub const tiny_budget = Budget { messages: 4, characters: 33 }

pub fn tiny_report(revision: u32 = 0) -> Encoded {
  sent = encoded(tiny_contents, tiny_budget, revision: revision)
  expect sent.edition.thresholds == [2, 3]
  sent
}

// The short report's totals come with any one of its five messages.
pub const detail = "x".repeat(260)
pub const short_contents = contents_of([totals, detail])
pub const short_budget = Budget { messages: 5 }

pub fn short_report(
  contents: [List<u8>] = short_contents,
  revision: u32 = 0,
  keyword: Keyword? = none,
) -> Encoded {
  sent = encoded(contents, short_budget, revision: revision, keyword: keyword)
  expect sent.edition.thresholds == [1, 3]
  sent
}

// The long report has three sections, and by default two messages more than the last one needs.
pub const long_contents =
  [39, 73, 1065].map(size => List.filled_by(size, at => u8.wrap(at * at / 7 + size)))

// A column near the middle of each of those sections, at any thresholds that a test gives them.
pub const in_first = 7
pub const in_second = 20
pub const in_third = 70

pub fn long_report(messages: MessageCount = 14, revision: u32 = 0) -> Encoded {
  sent = encoded(long_contents, Budget { messages }, revision: revision)
  expect sent.edition.thresholds == [3, 6, 12]
  sent
}

// Puts a bad text in place of a message. It flips some bits of the slice, from one column on, and
// makes the check digits right again.
pub fn damaged(take sent: Encoded, index: Size, column: Size, flips: [u8] = [0x40]) -> Encoded {
  var bad = message.parse(sent.messages[index]) else panic("not a message")
  for at, bits in flips { bad.slice.bytes[column + at] ^= bits }
  sent.messages[index] = message.write(bad.edition, bad.slice)
  sent
}

// Returns the body of a message that was sent with the keyword HEALTH.
pub fn stripped(text: Str) -> Str {
  text.strip_prefix("HEALTH ") else panic("there's no keyword")
}

pub fn inbox_of(texts: [Text]) -> Inbox {
  var inbox = Inbox()
  for text in texts {
    _ = inbox.receive(text) catch _ { panic("a text was refused") }
  }

  inbox
}

pub fn holding(sent: Encoded, indexes: [Int]) -> Inbox {
  inbox_of(indexes.map(index => sent.messages[index]))
}

// The indexes from 0 to `last`, less those that are lost.
pub fn up_to(last: Size, lost: [Int] = []) -> List<Int> {
  List.filled_by(last + 1, index => Int(index)).filter(index => not lost.has(index))
}

pub fn read_as_text(inbox: Inbox, sent: Encoded) -> List<Text> {
  inbox.read(sent.edition).sections.map(section => section.utf8_lossy())
}

pub fn keeping(sent: Encoded, allowance: Size = 20) -> Outbox {
  var outbox = Outbox()
  outbox.keep(sent, allowance)
  outbox
}

// Returns the request of an inbox that's known to lack the section.
pub fn ask(inbox: Inbox, sent: Encoded, rank: Int? = none, extra: Size = 0) -> Text {
  inbox.request(sent.edition, rank, extra) else panic("there's no request")
}
