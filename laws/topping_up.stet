// What a request brings, and what an outbox gives out.

part of proved

// The rule for topping up, from end to end. `texts` is whatever arrives before the request.
pub fn top_up(
  edit inbox: Inbox,
  edit outbox: Outbox,
  label: Label,
  sections: [Section],
  budget: Budget,
  texts: [Text],
  rank: Size,
  extra: Size,
) -> Delivery {
  require rank < sections.size

  claim result != :wrong

  sent = triage.encode(label, sections, budget, inbox.keyword) catch _ { return :not_sent }
  outbox.keep(sent, budget.messages) catch _ { return :wrong }
  inbox.forget(sent.edition)
  if not receive_all(edit inbox, sent, sections, texts) { return :too_many_bad_texts }

  asked = inbox.request(sent.edition, rank, extra) catch _ { return :wrong }
  if asked is some(text) {
    indexes = request.parse(text)?.indexes else return :wrong
    answer = outbox.answer(text) catch _ { return :wrong }
    if answer.messages != indexes.map(index => sent.messages[index]) { return :wrong }

    was_early = receive_asked(edit inbox, sent, sections, indexes, rank)
    if was_early and extra == 0 { return :wrong }
  }

  reading = inbox.read(sent.edition) catch _ { return :wrong }
  bytes = reading.sections.get(rank) else return :wrong
  if bytes == sections[rank].content { :exact } else { :wrong }
}

// Returns false if a bad text is filed under the edition.
fn receive_all(edit inbox: Inbox, sent: Encoded, sections: [Section], texts: [Text]) -> Bool {
  spec report = sender.report_of(sections, sent.edition)

  proved require is_encoding(sent, sections) and inbox.holds_no_bad_text(sent.edition, report)
  proved require inbox.keyword == sent.keyword

  claim if result { inbox.holds_no_bad_text(sent.edition, report) }
  claim inbox.is_finished(sent.edition) == (old inbox).is_finished(sent.edition)

  for text in texts {
    invariant inbox.holds_no_bad_text(sent.edition, report)

    arrival = inbox.receive(text) catch _ { continue }
    if find_original(sent, text) is none and arrival.edition == sent.edition { return false }
  }

  true
}

// Receives some messages that aren't held. Returns whether a section could be read before the last.
fn receive_asked(
  edit inbox: Inbox,
  sent: Encoded,
  sections: [Section],
  indexes: [u8],
  rank: Size,
) -> Bool {
  spec report = sender.report_of(sections, sent.edition)

  proved require is_encoding(sent, sections) and inbox.holds_no_bad_text(sent.edition, report)
  proved require inbox.keyword == sent.keyword and not inbox.is_finished(sent.edition)
  proved require rank < sections.size and request.are_ascending(indexes, sent.messages.size)
  proved require every slice in inbox.slices(sent.edition) { not indexes.has(slice.index) }

  claim inbox.holds_no_bad_text(sent.edition, report)
  claim inbox.count(sent.edition) == (old inbox).count(sent.edition) + indexes.size
  claim if result { inbox.count(sent.edition) > sent.edition.thresholds[rank] }

  var was_early = false
  for at, index in indexes {
    invariant inbox.holds_no_bad_text(sent.edition, report)
    invariant inbox.count(sent.edition) == (old inbox).count(sent.edition) + at
    invariant if was_early { inbox.count(sent.edition) > sent.edition.thresholds[rank] }
    invariant every slice in inbox.slices(sent.edition) { not indexes[at..].has(slice.index) }

    given = (inbox.read(sent.edition).sections) catch corrupt { corrupt.sections }
    if rank < given.size { was_early = true }
    _ = inbox.receive(sent.messages[index]) catch _ {}
  }

  was_early
}

// Returns how many of an edition's messages an outbox gives out, whatever texts reach it. This
// reads each one, and so doesn't take the answer's word for its edition.
pub fn answer_all(edit outbox: Outbox, edition: Edition, texts: [Text]) -> Size {
  claim result <= ((old outbox).allowance(edition) else 0)

  var given = 0
  for text in texts {
    invariant given >= 0
    invariant given + (outbox.allowance(edition) else 0) == ((old outbox).allowance(edition) else 0)

    answer = outbox.answer(text) catch _ { continue }
    given += answer.messages.count(
      sent => message.parse(past_any_keyword(sent)) is some(parsed) and parsed.edition == edition
    )
  }

  given
}

// Returns a message's body. An answer doesn't say which keyword its report was kept with, so this
// takes off whatever word is in front.
fn past_any_keyword(text: Str) -> Str {
  claim every keyword: Keyword? {
    if message.parse(routing.strip(keyword, text)) is not none {
      result == routing.strip(keyword, text)
    }
  }

  (first, rest) = text.trim().cut(' ')
  if rest is some(body) { body.trim() } else { first }
}
