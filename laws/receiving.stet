// What an inbox gives back, whatever texts arrive.

part of proved

// The spec's main rule, from end to end. `texts` is whatever arrives: any of the report's messages,
// in any order and any number of times, among any other texts.
pub fn deliver(
  edit inbox: Inbox,
  label: Label,
  sections: [Section],
  budget: Budget,
  texts: [Text],
) -> Delivery {
  claim result != :wrong

  sent = triage.encode(label, sections, budget, inbox.keyword) catch _ { return :not_sent }
  spec report = sender.report_of(sections, sent.edition)
  inbox.forget(sent.edition)

  // The positions in `sent.messages` of the different messages that have arrived.
  var arrived = List<Size>()
  for text in texts {
    invariant inbox.holds_no_bad_text(sent.edition, report)
    invariant arrived.size == inbox.count(sent.edition) and not inbox.is_finished(sent.edition)
    invariant every at, slice in inbox.slices(sent.edition) { arrived[at] == slice.index }

    if find_original(sent, text) is some(index) {
      // It's accepted, and is a duplicate just if it has arrived before.
      proof good_slices_never_conflict(report)
      arrival = inbox.receive(text) catch _ { return :wrong }
      if arrival.edition != sent.edition or arrival.is_duplicate != arrived.has(index) {
        return :wrong
      }

      if not arrived.has(index) { arrived.push(index) }
    } else {
      arrival = inbox.receive(text) catch _ { continue }
      if arrival.edition == sent.edition { return :too_many_bad_texts }
    }
  }

  reading = inbox.read(sent.edition) catch _ { return :wrong }
  if inbox.count(sent.edition) != arrived.size { return :wrong }
  if is_exact(reading, sections, sent.edition.thresholds, arrived.size) { :exact } else { :wrong }
}

// Whether a reading has the bytes of each section whose threshold has been reached, lists each of
// the others, and has nothing else.
fn is_exact(reading: Reading, sections: [Section], thresholds: [Threshold], arrived: Size) -> Bool {
  thresholds.size == sections.size
    and reading.sections.size + reading.pending.size == sections.size
    and every rank, threshold in thresholds {
      if arrived >= threshold {
        reading.sections.get(rank) is some(bytes) and bytes == sections[rank].content
      } else {
        reading.pending.get(rank - reading.sections.size)
          == Pending { rank, threshold, more_needed: threshold - arrived }
      }
    }
}

// The main rule with one bad text: each section comes back exactly, in the reading or with
// `Corrupt`, if one more of the report's own messages is held than its threshold.
pub fn deliver_with_bad_text(
  edit inbox: Inbox,
  label: Label,
  sections: [Section],
  budget: Budget,
  texts: [Text],
) -> Delivery {
  claim result != :wrong

  sent = triage.encode(label, sections, budget, inbox.keyword) catch _ { return :not_sent }
  spec report = sender.report_of(sections, sent.edition)
  inbox.forget(sent.edition)

  var good = 0, bad = 0
  for text in texts {
    invariant report.bad_text_count(inbox.slices(sent.edition)) <= bad
    invariant good >= 0 and 0 <= bad <= 1 and good + bad == inbox.count(sent.edition)

    arrival = inbox.receive(text) catch _ { continue }
    if arrival.edition != sent.edition or arrival.is_duplicate { continue }
    if find_original(sent, text) is not none {
      good += 1
    } else {
      bad += 1
      if bad > 1 { return :too_many_bad_texts }
    }
  }

  recovered = (inbox.read(sent.edition).sections) catch corrupt { corrupt.sections }
  for rank, threshold in sent.edition.thresholds {
    is_right = recovered.get(rank) is some(bytes) and bytes == sections[rank].content
    if good > threshold and not is_right { return :wrong }
  }

  :exact
}

// A text that arrives a second time changes nothing.
pub fn receive_twice(edit inbox: Inbox, text: Str) -> Bool {
  claim result

  _ = inbox.receive(text) catch _ { return true }
  after_first = copy inbox
  second = inbox.receive(text) catch _ { return false }
  second.is_duplicate and inbox == after_first
}

// A message of one revision makes no difference to what's read of another.
pub fn read_around_other_revision(edit inbox: Inbox, edition: Edition, text: Str) -> Bool {
  claim result

  before = inbox.read(edition) catch _ { return true }
  arrival = inbox.receive(text) catch _ { return true }
  if arrival.edition.label == edition.label { return true }
  after = inbox.read(edition) catch _ { return false }
  after == before
}

// The same from the sender's end: a message of another label or fingerprint is never
// filed under this edition.
pub fn send_other_revision(
  edit inbox: Inbox,
  edition: Edition,
  label: Label,
  sections: [Section],
  budget: Budget,
  index: Size,
) -> Bool {
  require index < budget.messages

  spec contents = sections.map(section => section.content)
  claim if label != edition.label { result }
  claim if sender.fingerprint_of(columns.joined(contents)) != edition.fingerprint { result }

  sent = triage.encode(label, sections, budget, inbox.keyword) catch _ { return true }
  before = copy inbox.slices(edition)
  _ = inbox.receive(sent.messages[index]) catch _ {}
  inbox.slices(edition) == before
}

// Once I've finished an edition, no text brings it back, and the inbox never asks for it.
pub fn receive_late(
  edit inbox: Inbox,
  edition: Edition,
  texts: [Text],
  rank: Int?,
  extra: Size,
) -> Bool {
  claim result

  inbox.finish(edition)
  for text in texts {
    // No text undoes finishing.
    invariant inbox.is_finished(edition)

    arrival = inbox.receive(text) catch _ { continue }
    if arrival.edition == edition { return false }
  }

  if inbox.count(edition) > 0 or inbox.editions().has(edition) { return false }
  _ = inbox.request(edition, rank, extra) catch _ { return true }
  false
}
