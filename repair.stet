// Recovers an edition's sections from its slices, one of which may be bad.
//
// One spare shows that a column is wrong, and two show which slice made it so. With one, the
// fingerprint can tell instead, once the report is complete.

part spec/repair

import ./columns {
  Check, Decoder, Gathered, Report, Slice, Stream, Threshold, belong_together, gather,
}
import ./message { Edition }
import ./sender { is_edition_of }

// A message was forged, or was damaged in a way that its check digits missed. `sections` has the
// leading ones that can still be trusted: they have two messages to spare, and all the held
// messages but one at most agree on them. If that's the whole report, it has none.
pub data Corrupt { sections: List<List<u8>> }

Corrupt is Shown {
  fn text(self) -> Text { "the messages don't add up to the report that they describe" }
}

// Returns each section whose threshold has been reached. `Inbox.read` has more claims about it.
pub fn recover(edition: Edition, slices: [Slice]) -> List<List<u8>> fails Corrupt {
  proved require belong_together(slices)

  claim every report: Report {
    if is_edition_of(edition, report) and report.has_slices(slices) {
      succeeds and result == report.sections[..reached(edition, slices.size).size]
    }
  }

  claim every report: Report {
    if is_edition_of(edition, report)
        and report.bad_text_count(slices) <= 1
        and edition.thresholds.all(threshold => threshold < slices.size)
        and succeeds {
      result == report.sections
    }
  }

  if reached(edition, slices.size).size == edition.thresholds.size {
    recover_complete(edition, slices)
  } else {
    recover_incomplete(edition, slices)
  }
}

// Every threshold has been reached, so the fingerprint judges each attempt.
fn recover_complete(edition: Edition, slices: [Slice]) -> List<List<u8>> fails Corrupt {
  proved require columns.are_enough(slices, edition.thresholds)

  // First try the earliest slices. A text can be forged to match the fingerprint, but not a good
  // spare as well. Checking all the spares would slow down every undamaged report.
  sections = gather(slices, edition.thresholds, :first_spare).sections
  if is_whole_report(sections, edition) { return sections }

  // Then try what all the slices agree on, or all but one.
  agreed = gather_agreed(edition, slices)
  if is_whole_report(agreed.sections, edition) { return agreed.sections }

  // Last, let the fingerprint choose, unless it would overrule a section that has two to spare.
  trusted = trusted_sections(edition, slices, agreed)
  matches = matching_reports(edition, slices, agreed)
  if matches is [only] and only[..trusted.size] == trusted { return only }

  // If they're the whole report, they've failed the fingerprint, and nothing says which is wrong.
  fail Corrupt { sections: if trusted.size == edition.thresholds.size { [] } else { trusted } }
}

// The fingerprint covers sections that are still pending, so only the spares can judge.
fn recover_incomplete(edition: Edition, slices: [Slice]) -> List<List<u8>> fails Corrupt {
  proved require belong_together(slices)

  // First try what all the slices agree on, or all but one.
  thresholds = reached(edition, slices.size)
  agreed = gather_agreed(edition, slices)
  if agreed.sections.size == thresholds.size { return agreed.sections }

  // Then let good spares overrule several bad ones. But some slice is now known to be bad, so every
  // section has to have a spare.
  if thresholds.all(threshold => threshold < slices.size) {
    sections = gather(slices, thresholds, :most_spares).sections
    if sections.size == thresholds.size { return sections }
  }

  fail Corrupt { sections: trusted_sections(edition, slices, agreed) }
}

// Returns the agreed sections that have two to spare.
fn trusted_sections(edition: Edition, slices: [Slice], agreed: Gathered) -> [List<u8>] {
  agreed.sections.first_items(with_two_to_spare(edition, slices).size)
}

// Whether all the slices agree on each section whose threshold has been reached.
pub fn are_unanimous(edition: Edition, slices: [Slice]) -> Bool {
  proved require belong_together(slices)

  claim every report: Report {
    if is_edition_of(edition, report) and report.has_slices(slices) { result }
  }

  thresholds = reached(edition, slices.size)
  gather(slices, thresholds, :all_spares).sections.size == thresholds.size
}

// Returns the different reports with the fingerprint that these slices could stand for. It tries
// ignoring all the spares, and if the damage has just one, leaving out each slice in turn.
internal fn matching_reports(
  edition: Edition,
  slices: [Slice],
  agreed: Gathered,
) -> List<List<List<u8>>> {
  proved require columns.are_enough(slices, edition.thresholds)
  proved require agreed.sections.size <= edition.thresholds.size

  claim are_rivals(result, edition)
  claim every report: Report {
    if can_be_completed(report, edition, slices, agreed) { result.has(report.sections) }
  }

  thresholds = edition.thresholds
  var matches = List<List<List<u8>>>()
  unchecked = gather(slices, thresholds, :no_spares).sections
  if is_whole_report(unchecked, edition) { matches.push(unchecked) }

  if dispute_has_one_spare(edition, slices, agreed) {
    for suspect in 0..slices.size {
      invariant every report: Report {
        if can_be_completed(report, edition, slices, agreed) {
          matches.has(report.sections) or report.has_slices(slices[..suspect])
        }
      }

      // Starting afresh would rebuild every lower threshold's table, and can be 50 times slower.
      sections = gather(without(slices, suspect), thresholds, :no_spares, copy agreed).sections
      if is_whole_report(sections, edition) { matches.push_unique(sections) }
    }
  }

  matches
}

// Whether some sections follow the agreed ones, and each of them has exactly one spare. Thresholds
// never fall, so it's enough to look at the first and the last.
fn dispute_has_one_spare(edition: Edition, slices: [Slice], agreed: Gathered) -> Bool {
  edition.thresholds.get(agreed.sections.size) is some(threshold)
    and threshold + 1 == slices.size
    and edition.thresholds.last() == threshold
}

// Gathers the leading sections on which all the slices agree. If a section with two to spare shows
// one of them to be bad, it gathers those on which all the others do.
fn gather_agreed(edition: Edition, slices: [Slice]) -> Gathered {
  proved require belong_together(slices)

  claim result.sections.size <= reached(edition, slices.size).size
  claim every report: Report {
    if is_edition_of(edition, report) { report.is_unchanged_by_few(result.sections, slices) }
  }

  claim every report: Report {
    if is_edition_of(edition, report) and report.has_slices(slices) {
      result.sections == report.sections[..reached(edition, slices.size).size]
    }
  }

  // One bad text can't stop it short of a section that has two to spare.
  claim every report: Report {
    if is_edition_of(edition, report) and report.bad_text_count(slices) <= 1 {
      result.sections.size >= reached(edition, slices.size - 2).size
        and if result.sections.size < reached(edition, slices.size - 1).size {
          result.follows(report)
        }
    }
  }

  claim every report: Report {
    if is_edition_of(edition, report)
        and report.bad_text_count(slices) <= 1
        and report.shows_bad_text(slices) {
      result.sections == report.sections[..reached(edition, slices.size - 1).size]
    }
  }

  unanimous = gather(slices, reached(edition, slices.size), :all_spares)
  height = with_two_to_spare(edition, slices).get(unanimous.sections.size) else return unanimous
  others = without_dissenter(slices, unanimous.columns_done, height) else return unanimous
  gather(others, reached(edition, others.size), :all_spares)
}

// Returns all the slices but one, if that leaves them agreed on a column.
fn without_dissenter(slices: [Slice], column: Size, height: Threshold) -> List<Slice>? {
  require height + 2 <= slices.size
  proved require belong_together(slices)

  claim if result is some(others) { others.size == slices.size - 1 and belong_together(others) }
  claim every report: Report {
    if result is some(others) {
      report.bad_text_count(others) <= report.bad_text_count(slices)
    }
  }

  // If just one slice is bad, it's found, and no good one is blamed.
  claim every report: Report {
    if report.bad_text_count(slices) <= 1 and report.is_disputed(slices, column, height) {
      result is some(others) and report.has_slices(others)
    }
  }

  if column >= slices[0].bytes.size { return none }
  for suspect in 0..slices.size {
    invariant every report: Report {
      if report.bad_text_count(slices) <= 1 and report.is_disputed(slices, column, height) {
        report.has_slices(slices[..suspect])
      }
    }

    others = without(slices, suspect)
    if Decoder(others, height, :all_spares).column(column) is not none { return others }
  }

  none
}

fn without(slices: [Slice], at: Size) -> List<Slice> {
  require at < slices.size
  proved require belong_together(slices)

  claim result == slices.without(at) and belong_together(result)
  claim every report: Report {
    report.bad_text_count(result)
      == report.bad_text_count(slices) - Int(not report.has_slice(slices[at]))
  }

  var others = copy slices
  others.remove(at)
  others
}

// Returns the thresholds that this many messages reach.
fn reached(edition: Edition, count: Int) -> [Threshold] {
  claim result.is_prefix_of(edition.thresholds)
  claim every rank, threshold in edition.thresholds { (rank < result.size) == (threshold <= count) }

  thresholds = edition.thresholds
  thresholds[..thresholds.find_where(threshold => threshold > count) else thresholds.size]
}

// Returns the thresholds that these slices reach with two to spare.
fn with_two_to_spare(edition: Edition, slices: [Slice]) -> [Threshold] {
  reached(edition, slices.size - 2)
}

fn is_whole_report(sections: [List<u8>], edition: Edition) -> Bool {
  sections.size == edition.thresholds.size and has_fingerprint(sections, edition)
}

fn has_fingerprint(sections: [List<u8>], edition: Edition) -> Bool {
  claim result == (sender.fingerprint_of(columns.joined(sections)) == edition.fingerprint)

  sender.fingerprint(Stream(sections.map(section => section[..]))) == edition.fingerprint
}
