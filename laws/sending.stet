// When `encode` refuses a report.

part of proved

// A report is refused just if its texts would really be too long at the highest thresholds allowed.
// This writes them out, and so doesn't take the planner's word for their size.
pub fn encode_beside_weakest(
  label: Label,
  sections: [Section],
  budget: Budget,
  keyword: Keyword? = none,
) -> Bool {
  require 1 <= sections.size <= max_sections

  claim result

  highest = plan.highest_allowed(sections.map(section => section.max_threshold), budget.messages)
  stream = Stream(sections.map(section => section.content))
  slice = columns.spread(stream, highest, budget.messages)[0]
  edition = Edition(label, budget.messages, highest, sender.fingerprint(stream), slice.bytes.size)
  front = if keyword is some(given) { given.word.size + 1 } else { 0 }
  fits = front + message.write(edition, slice).size <= budget.characters

  _ = triage.encode(label, sections, budget, keyword) catch _ { return not fits }
  fits
}

// A report is only refused if it's empty or over budget, and the size that the refusal names is the
// least that would do.
pub fn encode_after_refusal(
  label: Label,
  sections: [Section],
  budget: Budget,
  characters: Size,
  keyword: Keyword? = none,
) -> Bool {
  claim result

  _ = triage.encode(label, sections, budget, keyword) catch refusal {
    TooLarge(too_large) = refusal else return sections.is_empty()
    needed = too_large.characters_needed
    _ = triage.encode(label, sections, Budget { ..budget, characters }, keyword) catch _ {
      return characters < needed
    }

    return characters >= needed
  }

  true
}
