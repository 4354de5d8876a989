// The receiver's side: texts go in as they arrive, and sections come out.

part asking, spec/asking

import ./armor
import ./columns { Report, Slice, Threshold, have_distinct_indexes }
import ./message { Edition, Message }
import ./repair { Corrupt }
import ./request { Request }
import ./routing { Keyword }
import ./sender

// The messages that have arrived from one sender, for any number of reports and revisions.
pub type Inbox {
  pub readonly keyword: Keyword?,
  held: Map<Edition, List<Slice>>,
  finished: Set<Edition>,
}
  claim every edition, slices in @held {
    every slice in slices {
      slice.index < edition.message_count and slice.bytes.size == edition.slice_size
    }
  }

  // An edition is only listed while it has a message.
  claim every _, slices in @held { not slices.is_empty() }

  // No message is held twice.
  claim every _, slices in @held { have_distinct_indexes(slices) }

  // Nothing is held of a finished edition, and only forgetting undoes finishing.
  claim every edition, _ in @held { not @finished.has(edition) }
  claim every method except [finish, forget] { identical(@finished, old @finished) }

pub data Arrival { edition: Edition, is_duplicate: Bool }

// A conflict is a message with the same edition and index as an earlier one, and other content.
pub type Refusal = unreadable | conflict | finished

Refusal is Shown {
  fn text(self) -> Text {
    match self {
      :unreadable => "the text is damaged, or isn't part of a report"
      :conflict => "the message contradicts an earlier copy of it"
      :finished => "the message is part of an edition that's finished"
    }
  }
}

// `sections` has the most urgent sections, in order, and `pending` has all the rest.
pub data Reading { sections: List<List<u8>>, pending: List<Pending> }

// `rank` is the section's position in the report, from 0.
pub data Pending { rank: Size, threshold: Threshold, more_needed: Int }

// Gateways vary, so an inbox with a keyword accepts a message that has it in any case, or has none.
pub fn Inbox.new(take keyword: Keyword? = none) -> Inbox {
  claim result.keyword == old keyword
  claim every edition: Edition {
    result.count(edition) == 0 and not result.is_finished(edition)
  }

  Inbox { keyword, held: Map(), finished: Set() }
}

// Keeps a message, and says which edition it belongs to.
pub fn Inbox.receive(edit self, text: Str) -> Arrival fails Refusal {
  claim never panics
  claim terminates
  claim if fails { identical(self, old self) }

  spec body = routing.strip(old @keyword, text)
  claim if not armor.passes_check(body.bytes) { fails :unreadable }
  claim if message.parse(body) is some(arrived) {
    if (old self).is_finished(arrived.edition) {
      fails :finished
    } else if (old self).slices(arrived.edition).any(held => held.index == arrived.slice.index) {
      identical(self, old self)
        and succeeds == (old self).slices(arrived.edition).has(arrived.slice)
        and if succeeds {
          result.is_duplicate and result.edition == arrived.edition
        } else {
          fails :conflict
        }
    } else {
      succeeds
        and not result.is_duplicate
        and result.edition == arrived.edition
        and @slices(arrived.edition) == (old self).slices(arrived.edition) + [arrived.slice]
    }
  } else {
    fails :unreadable
  }

  // A message never adds to another report or revision.
  claim if succeeds {
    every other: Edition {
      other == result.edition or @slices(other) == (old self).slices(other)
    }
  }

  Message { edition, slice } = message.parse(routing.strip(@keyword, text)) else fail :unreadable
  if @finished.has(edition) { fail :finished }
  if @slices(edition).first_where(held => held.index == slice.index) is some(earlier) {
    if earlier != slice { fail :conflict }
    return Arrival { edition, is_duplicate: true }
  }

  @held.get_or_insert(edition, []).push(slice)
  Arrival { edition, is_duplicate: false }
}

// Decodes each section whose threshold has been reached, and lists the others.
pub fn Inbox.read(self, edition: Edition) -> Reading fails Corrupt {
  claim never panics
  claim terminates
  claim if succeeds {
    result.sections.size + result.pending.size == edition.thresholds.size
  }

  claim if succeeds {
    every rank, threshold in edition.thresholds {
      (rank < result.sections.size) == (threshold <= @count(edition))
    }
  }

  claim if succeeds {
    every at, pending in result.pending {
      pending.rank == result.sections.size + at
        and pending.threshold == edition.thresholds[pending.rank]
        and pending.more_needed == pending.threshold - @count(edition)
    }
  }

  // Good messages are never called corrupt, and give back the sections exactly.
  claim every report: Report {
    if @holds_no_bad_text(edition, report) {
      succeeds and result.sections.is_prefix_of(report.sections)
    }
  }

  // Whatever has arrived, a report is only returned as complete if it has the fingerprint.
  claim if succeeds and result.pending.is_empty() {
    sender.fingerprint_of(columns.joined(result.sections)) == edition.fingerprint
  }

  // Until then, a few bad texts can't pass off a wrong section that has messages to spare.
  claim every report: Report {
    if sender.is_edition_of(edition, report) and succeeds and not result.pending.is_empty() {
      report.is_unchanged_by_few(result.sections, @slices(edition))
    }
  }

  // Nor can they pass one off with `Corrupt`, which only carries sections that have two to spare,
  // and never the whole report.
  claim every report: Report {
    if sender.is_edition_of(edition, report) and fails Corrupt { sections } {
      report.is_unchanged_by_few(sections, @slices(edition))
    }
  }

  claim if fails Corrupt { sections } {
    sections.size < edition.thresholds.size
      and every threshold in edition.thresholds[..sections.size] {
        threshold + 2 <= @count(edition)
      }
  }

  // One bad text never costs a section that has two messages to spare.
  claim every report: Report {
    if @holds_one_bad_text_at_most(edition, report) {
      if fails Corrupt { sections } {
        report.has_exactly(sections, @count(edition) - 2) and sections.is_prefix_of(report.sections)
      } else {
        succeeds and report.has_exactly(result.sections, @count(edition) - 2)
      }
    }
  }

  // Nor does it cost a complete report that has one to spare, unless repair finds two different
  // reports with the fingerprint.
  claim every report: Report {
    if @holds_one_bad_text_at_most(edition, report)
        and edition.thresholds.all(threshold => threshold < @count(edition)) {
      if succeeds {
        result.sections == report.sections
      } else {
        any repair.matching_reports returned found {
          found.size >= 2 and repair.are_rivals(found, edition)
        }
      }
    }
  }

  // Until it's complete, a text that two spares show to be bad isn't used. The sections come from
  // the other messages, and the reading fails just if those are too few for one of them.
  claim every report: Report {
    if @holds_one_bad_text_at_most(edition, report)
        and report.shows_bad_text(@slices(edition))
        and edition.thresholds.any(threshold => threshold > @count(edition)) {
      fails == edition.thresholds.any(threshold => threshold == @count(edition))
        and if succeeds { result.sections.is_prefix_of(report.sections) }
    }
  }

  // Nothing that's held of another edition makes any difference.
  claim succeeds == (decode(edition, @slices(edition)) succeeds)
  claim if succeeds { result == decode(edition, @slices(edition)) }

  decode(edition, @slices(edition))
}

// Whether this is an edition of the report, and each message that's held of it is one that was
// sent.
internal spec fn Inbox.holds_no_bad_text(self, edition: Edition, report: Report) -> Bool {
  sender.is_edition_of(edition, report) and report.has_slices(@slices(edition))
}

spec fn Inbox.holds_one_bad_text_at_most(self, edition: Edition, report: Report) -> Bool {
  sender.is_edition_of(edition, report) and report.bad_text_count(@slices(edition)) <= 1
}

fn decode(edition: Edition, slices: [Slice]) -> Reading {
  proved require every slice in slices { slice.bytes.size == edition.slice_size }
  proved require have_distinct_indexes(slices)

  sections = repair.recover(edition, slices)
  var pending = List<Pending>()
  for rank in sections.size..edition.thresholds.size {
    threshold = edition.thresholds[rank]
    pending.push(Pending { rank, threshold, more_needed: threshold - slices.size })
  }

  Reading { sections, pending }
}

// Returns how many different messages of an edition have arrived.
pub fn Inbox.count(self, edition: Edition) -> Size { @slices(edition).size }

// Returns the editions of which any message is held, in the order that they first arrived.
pub fn Inbox.editions(self) -> List<Edition> {
  claim every edition: Edition { result.has(edition) == (@count(edition) > 0) }
  claim result.all_distinct(edition => edition)

  @held.keys()
}

// Drops an edition's messages for good. Until it's forgotten, any that arrive later are refused,
// and none is asked for.
pub fn Inbox.finish(edit self, edition: Edition) {
  claim @count(edition) == 0 and @is_finished(edition) and @differs_only_in(old self, edition)

  @forget(edition)
  @finished.add(edition)
}

// Drops an edition's messages, and undoes finishing it. Any that arrive later are counted afresh.
pub fn Inbox.forget(edit self, edition: Edition) {
  claim @count(edition) == 0 and not @is_finished(edition) and @differs_only_in(old self, edition)

  @held.retain((other, _) => other != edition)
  @finished.swap_remove(edition)
}

internal spec fn Inbox.is_finished(self, edition: Edition) -> Bool { @finished.has(edition) }

spec fn Inbox.differs_only_in(self, before: Inbox, edition: Edition) -> Bool {
  every other: Edition {
    other == edition
      or (@slices(other) == before.slices(other)
        and @is_finished(other) == before.is_finished(other))
  }
}

internal fn Inbox.slices(self, edition: Edition) -> [Slice] {
  if @held.get(edition) is some(slices) { slices } else { [] }
}
