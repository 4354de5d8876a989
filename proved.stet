// Laws about several calls. This file is only here for its proofs, and users can't import it.
// A law that's given an inbox sends its report with that inbox's keyword, if it has one.

import ./armor
import ./columns { Stream, Threshold }
import ./inbox { Arrival, Inbox, Pending, Reading, Refusal }
import ./message { Edition, Label, max_sections }
import ./outbox { Outbox }
import ./plan { Budget, TooLarge }
import ./request
import ./routing { Keyword }
import ./sender { Encoded, Section }
import ./triage

// A bad text passes for a message of the report, though it wasn't sent. That takes the right check
// digits, and the edition's whole header and size. Each law says how many it allows.
pub type Delivery = exact | wrong | not_sent | too_many_bad_texts

// The spec's main rule, from end to end. `texts` is whatever arrives: any of the report's messages,
// in any order and any number of times, among any other texts.
pub fn deliver(
  edit inbox: Inbox,
  label: Label,
  sections: [Section],
  budget: Budget,
  texts: [Text],
) -> Delivery {
  claim result != :wrong

  sent = triage.encode(label, sections, budget, inbox.keyword) catch _ { return :not_sent }
  spec report = sender.report_of(sections, sent.edition)
  inbox.forget(sent.edition)

  // The positions in `sent.messages` of the different messages that have arrived.
  var arrived = List<Size>()
  for text in texts {
    invariant inbox.holds_no_bad_text(sent.edition, report)
    invariant arrived.size == inbox.count(sent.edition) and not inbox.is_finished(sent.edition)
    invariant every at, slice in inbox.slices(sent.edition) { arrived[at] == slice.index }

    if find_original(sent, text) is some(index) {
      prove message.parse(routing.strip(inbox.keyword, text))
        == message.parse(routing.strip(sent.keyword, sent.messages[index]))

      // It's accepted, and is a duplicate just if it has arrived before.
      arrival = inbox.receive(text) catch _ { return :wrong }
      if arrival.edition != sent.edition or arrival.is_duplicate != arrived.has(index) {
        return :wrong
      }

      if not arrived.has(index) { arrived.push(index) }
    } else {
      arrival = inbox.receive(text) catch _ { continue }
      if arrival.edition == sent.edition { return :too_many_bad_texts }
    }
  }

  reading = inbox.read(sent.edition) catch _ { return :wrong }
  if inbox.count(sent.edition) != arrived.size { return :wrong }
  if is_exact(reading, sections, sent.edition.thresholds, arrived.size) { :exact } else { :wrong }
}

// Returns the index of the message that a text is a copy of, apart from its keyword and whitespace.
fn find_original(sent: Encoded, text: Str) -> Size? {
  body = routing.strip(sent.keyword, text)
  sent.messages.find_where(original => routing.strip(sent.keyword, original) == body)
}

// Whether a reading has the bytes of each section whose threshold has been reached, lists each of
// the others, and has nothing else.
fn is_exact(reading: Reading, sections: [Section], thresholds: [Threshold], arrived: Size) -> Bool {
  thresholds.size == sections.size
    and reading.sections.size + reading.pending.size == sections.size
    and every rank, threshold in thresholds {
      if arrived >= threshold {
        reading.sections.get(rank) is some(bytes) and bytes == sections[rank].content
      } else {
        reading.pending.get(rank - reading.sections.size)
          == Pending { rank, threshold, more_needed: threshold - arrived }
      }
    }
}

// The main rule with one bad text: each section comes back exactly, in the reading or with
// `Corrupt`, if one more of the report's own messages is held than its threshold.
pub fn deliver_with_bad_text(
  edit inbox: Inbox,
  label: Label,
  sections: [Section],
  budget: Budget,
  texts: [Text],
) -> Delivery {
  claim result != :wrong

  sent = triage.encode(label, sections, budget, inbox.keyword) catch _ { return :not_sent }
  spec report = sender.report_of(sections, sent.edition)
  inbox.forget(sent.edition)

  var good = 0, bad = 0
  for text in texts {
    invariant report.bad_text_count(inbox.slices(sent.edition)) <= bad
    invariant good >= 0 and 0 <= bad <= 1 and good + bad == inbox.count(sent.edition)

    arrival = inbox.receive(text) catch _ { continue }
    if arrival.edition != sent.edition or arrival.is_duplicate { continue }
    if find_original(sent, text) is some(index) {
      prove message.parse(routing.strip(inbox.keyword, text))
        == message.parse(routing.strip(sent.keyword, sent.messages[index]))
      good += 1
    } else {
      bad += 1
      if bad > 1 { return :too_many_bad_texts }
    }
  }

  recovered = (inbox.read(sent.edition).sections) catch corrupt { corrupt.sections }
  for rank, threshold in sent.edition.thresholds {
    is_right = recovered.get(rank) is some(bytes) and bytes == sections[rank].content
    if good > threshold and not is_right { return :wrong }
  }

  :exact
}

// A text that arrives a second time changes nothing.
pub fn receive_twice(edit inbox: Inbox, text: Str) -> Bool {
  claim result

  _ = inbox.receive(text) catch _ { return true }
  after_first = copy inbox
  second = inbox.receive(text) catch _ { return false }
  second.is_duplicate and inbox == after_first
}

// `text` is a word, some spaces and `body`. If the word is the inbox's keyword, in any case, it
// does just what `body` alone would. Otherwise it's unreadable.
pub fn receive_behind_word(
  edit inbox: Inbox,
  text: Str,
  word: Str,
  spaces: Str,
  body: Str,
) -> Bool {
  spec is_in_parts = text.trim().bytes == word.bytes + spaces.bytes + body.bytes
    and routing.is_word(word.bytes)
    and routing.is_word(body.bytes)
    and not spaces.is_empty()
    and every space in spaces.bytes { space == ' ' }

  claim if is_in_parts { result }

  prove if is_in_parts { text.trim().bytes.find(' ') == word.size }
  prove if is_in_parts { text.trim().bytes[word.size + 1..].trim() == body.bytes }
  prove if is_in_parts { routing.strip(inbox.keyword, body) == body }

  is_keyword = inbox.keyword is some(keyword) and word.lower_ascii() == keyword.word.lower_ascii()
  if not is_keyword { return outcome(edit inbox, text) == :refused(:unreadable) }

  prove if is_in_parts { routing.strip(inbox.keyword, text) == body }
  var other = copy inbox
  outcome(edit inbox, text) == outcome(edit other, body) and inbox == other
}

type Outcome = arrived(Arrival) | refused(Refusal)

fn outcome(edit inbox: Inbox, text: Str) -> Outcome {
  arrival = inbox.receive(text) catch refusal { return :refused(refusal) }
  :arrived(arrival)
}

// Once I've finished an edition, no text brings it back, and the inbox never asks for it.
pub fn receive_late(
  edit inbox: Inbox,
  edition: Edition,
  texts: [Text],
  rank: Int?,
  extra: Size,
) -> Bool {
  claim result

  inbox.finish(edition)
  for text in texts {
    // No text undoes finishing.
    invariant inbox.is_finished(edition)

    arrival = inbox.receive(text) catch _ { continue }
    if arrival.edition == edition { return false }
  }

  if inbox.count(edition) > 0 or inbox.editions().has(edition) { return false }
  _ = inbox.request(edition, rank, extra) catch _ { return true }
  false
}

// A message of one revision makes no difference to what's read of another.
pub fn read_around_other_revision(edit inbox: Inbox, edition: Edition, text: Str) -> Bool {
  claim result

  before = inbox.read(edition) catch _ { return true }
  arrival = inbox.receive(text) catch _ { return true }
  if arrival.edition.label == edition.label { return true }
  after = inbox.read(edition) catch _ { return false }
  after == before
}

// The same from the sender's end: a message of another label or fingerprint is never
// filed under this edition.
pub fn send_other_revision(
  edit inbox: Inbox,
  edition: Edition,
  label: Label,
  sections: [Section],
  budget: Budget,
  index: Size,
) -> Bool {
  require index < budget.messages

  spec contents = sections.map(section => section.content)
  claim if label != edition.label { result }
  claim if sender.fingerprint_of(columns.joined(contents)) != edition.fingerprint { result }

  sent = triage.encode(label, sections, budget, inbox.keyword) catch _ { return true }
  before = copy inbox.slices(edition)
  _ = inbox.receive(sent.messages[index]) catch _ {}
  inbox.slices(edition) == before
}

// A report is refused just if its texts would really be too long at the highest thresholds allowed.
// This writes them out, and so doesn't take the planner's word for their size.
pub fn encode_beside_weakest(
  label: Label,
  sections: [Section],
  budget: Budget,
  keyword: Keyword? = none,
) -> Bool {
  require 1 <= sections.size <= max_sections

  claim result

  highest = plan.highest_allowed(sections.map(section => section.max_threshold), budget.messages)
  stream = Stream(sections.map(section => section.content))
  slice = columns.spread(stream, highest, budget.messages)[0]
  edition = Edition(label, budget.messages, highest, sender.fingerprint(stream), slice.bytes.size)
  front = if keyword is some(given) { given.word.size + 1 } else { 0 }
  fits = front + message.write(edition, slice).size <= budget.characters

  _ = triage.encode(label, sections, budget, keyword) catch _ { return not fits }
  fits
}

// A report is only refused if it's empty or over budget, and the size that the refusal names is the
// least that would do.
pub fn encode_after_refusal(
  label: Label,
  sections: [Section],
  budget: Budget,
  characters: Size,
  keyword: Keyword? = none,
) -> Bool {
  claim result

  _ = triage.encode(label, sections, budget, keyword) catch refusal {
    TooLarge(too_large) = refusal else return sections.is_empty()
    needed = too_large.characters_needed
    _ = triage.encode(label, sections, Budget { ..budget, characters }, keyword) catch _ {
      return characters < needed
    }

    return characters >= needed
  }

  true
}

// Returns how many of an edition's messages an outbox gives out, whatever texts reach it. This
// reads each one, and so doesn't take the answer's word for its edition.
pub fn answer_all(edit outbox: Outbox, edition: Edition, texts: [Text]) -> Size {
  claim result <= ((old outbox).allowance(edition) else 0)

  var given = 0
  for text in texts {
    invariant given >= 0
    invariant given + (outbox.allowance(edition) else 0) == ((old outbox).allowance(edition) else 0)

    answer = outbox.answer(text) catch _ { continue }
    given += answer.messages.count(
      sent => message.parse(past_any_keyword(sent)) is some(parsed) and parsed.edition == edition
    )
  }

  given
}

fn past_any_keyword(text: Str) -> Str {
  claim every keyword: Keyword? {
    if message.parse(routing.strip(keyword, text)) is not none {
      result == routing.strip(keyword, text)
    }
  }

  (first, rest) = text.trim().cut(' ')
  if rest is some(body) { body.trim() } else { first }
}

// Every text is unreadable to an inbox or to an outbox.
pub fn send_to_both(edit inbox: Inbox, edit outbox: Outbox, text: Str) -> Bool {
  claim result

  _ = inbox.receive(text) catch refusal {
    if refusal is :unreadable { return true }
  }

  _ = outbox.answer(text) catch refusal { return refusal is :unreadable }
  false
}

// Two texts with nothing between them are unreadable to an inbox and to an outbox. Each may be any
// request or message, with the inbox's keyword or without.
pub fn send_joined(
  edit inbox: Inbox,
  edit outbox: Outbox,
  text: Str,
  first: Str,
  second: Str,
) -> Bool {
  spec keyword = old inbox.keyword
  spec is_joined = text.trim().bytes == first.bytes + second.bytes
    and is_one_text(keyword, first)
    and is_one_text(keyword, second)

  claim if is_joined { result }

  spec body = routing.strip(keyword, text)
  prove if is_joined { body.has(' ') or not armor.passes_check(body.bytes) } by {
    has_checked_body(keyword, first)
    has_checked_body(keyword, second)
    routing.bodies_join(keyword, first.bytes, second.bytes)
    armor.joined_texts_fail(
      routing.body_of(keyword, first.bytes),
      routing.body_of(keyword, second.bytes),
    )
  }

  if outcome(edit inbox, text) != :refused(:unreadable) { return false }
  _ = outbox.answer(text) catch refusal { return refusal is :unreadable }
  false
}

spec fn is_one_text(keyword: Keyword?, text: Str) -> Bool {
  not text.is_empty()
    and text.trim() == text
    and (message.parse(routing.strip(keyword, text)) is not none or request.parse(text) is not none)
}

proof fn has_checked_body(keyword: Keyword?, text: Str) {
  require is_one_text(keyword, text)

  spec body = routing.strip(keyword, text)
  claim armor.passes_check(body.bytes) and not body.has(' ')
}

// Texts that are read as the same message differ only in their keyword and whitespace.
pub proof fn message_has_one_spelling(keyword: Keyword?, first: Str, second: Str) {
  spec one = routing.strip(keyword, first)
  spec other = routing.strip(keyword, second)
  claim if message.parse(one) is some(parsed) and message.parse(other) == parsed { one == other }

  if armor.read(one.trim()) is some(bytes) and message.parse_bytes(bytes) is some(parsed) {
    message.has_one_writing(parsed, bytes)
  }
}

// Texts that are read as the same request differ only in the whitespace around them.
pub proof fn request_has_one_spelling(first: Str, second: Str) {
  claim if request.parse(first) is some(asked) and request.parse(second) == asked {
    first.trim() == second.trim()
  }
}

// The rule for topping up, from end to end. `texts` is whatever arrives before the request.
pub fn top_up(
  edit inbox: Inbox,
  edit outbox: Outbox,
  label: Label,
  sections: [Section],
  budget: Budget,
  texts: [Text],
  rank: Size,
  extra: Size,
) -> Delivery {
  require rank < sections.size

  claim result != :wrong

  sent = triage.encode(label, sections, budget, inbox.keyword) catch _ { return :not_sent }
  outbox.keep(sent, budget.messages) catch _ { return :wrong }
  inbox.forget(sent.edition)
  if not receive_all(edit inbox, sent, sections, texts) { return :too_many_bad_texts }

  asked = inbox.request(sent.edition, rank, extra) catch _ { return :wrong }
  if asked is some(text) {
    indexes = request.parse(text)?.indexes else return :wrong
    answer = outbox.answer(text) catch _ { return :wrong }
    if answer.messages != indexes.map(index => sent.messages[index]) { return :wrong }

    was_early = receive_asked(edit inbox, sent, sections, indexes, rank)
    if was_early and extra == 0 { return :wrong }
  }

  reading = inbox.read(sent.edition) catch _ { return :wrong }
  bytes = reading.sections.get(rank) else return :wrong
  if bytes == sections[rank].content { :exact } else { :wrong }
}

// Returns false if a bad text is filed under the edition.
fn receive_all(edit inbox: Inbox, sent: Encoded, sections: [Section], texts: [Text]) -> Bool {
  spec report = sender.report_of(sections, sent.edition)

  proved require is_encoding(sent, sections) and inbox.holds_no_bad_text(sent.edition, report)
  proved require inbox.keyword == sent.keyword

  claim if result { inbox.holds_no_bad_text(sent.edition, report) }
  claim inbox.is_finished(sent.edition) == (old inbox).is_finished(sent.edition)

  for text in texts {
    invariant inbox.holds_no_bad_text(sent.edition, report)

    arrival = inbox.receive(text) catch _ { continue }
    if find_original(sent, text) is some(index) {
      prove message.parse(routing.strip(inbox.keyword, text))
        == message.parse(routing.strip(sent.keyword, sent.messages[index]))
    } else if arrival.edition == sent.edition {
      return false
    }
  }

  true
}

// Receives some messages that aren't held. Returns whether a section could be read before the last.
fn receive_asked(
  edit inbox: Inbox,
  sent: Encoded,
  sections: [Section],
  indexes: [u8],
  rank: Size,
) -> Bool {
  spec report = sender.report_of(sections, sent.edition)

  proved require is_encoding(sent, sections) and inbox.holds_no_bad_text(sent.edition, report)
  proved require inbox.keyword == sent.keyword and not inbox.is_finished(sent.edition)
  proved require rank < sections.size and request.are_ascending(indexes, sent.messages.size)
  proved require every slice in inbox.slices(sent.edition) { not indexes.has(slice.index) }

  claim inbox.holds_no_bad_text(sent.edition, report)
  claim inbox.count(sent.edition) == (old inbox).count(sent.edition) + indexes.size
  claim if result { inbox.count(sent.edition) > sent.edition.thresholds[rank] }

  var was_early = false
  for at, index in indexes {
    invariant inbox.holds_no_bad_text(sent.edition, report)
    invariant inbox.count(sent.edition) == (old inbox).count(sent.edition) + at
    invariant if was_early { inbox.count(sent.edition) > sent.edition.thresholds[rank] }
    invariant every slice in inbox.slices(sent.edition) { not indexes[at..].has(slice.index) }

    given = (inbox.read(sent.edition).sections) catch corrupt { corrupt.sections }
    if rank < given.size { was_early = true }
    _ = inbox.receive(sent.messages[index]) catch _ {}
  }

  was_early
}

spec fn is_encoding(sent: Encoded, sections: [Section]) -> Bool {
  report = sender.report_of(sections, sent.edition)
  sender.is_edition_of(sent.edition, report) and every index, text in sent.messages {
    message.parse(routing.strip(sent.keyword, text)) is some(parsed)
      and parsed.edition == sent.edition
      and parsed.slice.index == index
      and report.has_slice(parsed.slice)
  }
}
