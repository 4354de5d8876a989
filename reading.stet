// Reads an edition's sections from the messages that an inbox holds. repair.stet recovers them.

part of inbox

// `sections` has the most urgent sections, in order, and `pending` has all the rest.
pub data Reading { sections: List<List<u8>>, pending: List<Pending> }

// `rank` is the section's position in the report, from 0.
pub data Pending { rank: Size, threshold: Threshold, more_needed: Int }

// Decodes each section whose threshold has been reached, and lists the others.
pub fn Inbox.read(self, edition: Edition) -> Reading fails Corrupt {
  claim never panics
  claim terminates

  // Every section is either given or pending, as its threshold says.
  claim if succeeds { result.accounts_for(edition, @count(edition)) }

  // Good messages are never called corrupt, and give back the sections exactly.
  claim every report: Report {
    if @holds_no_bad_text(edition, report) {
      succeeds and result.sections.is_prefix_of(report.sections)
    }
  }

  // Whatever has arrived, a report is only returned as complete if it has the fingerprint.
  claim if succeeds and result.pending.is_empty() {
    sender.fingerprint_of(columns.joined(result.sections)) == edition.fingerprint
  }

  // Until then, a few bad texts can't pass off a wrong section that has messages to spare.
  claim every report: Report {
    if sender.is_edition_of(edition, report) and succeeds and not result.pending.is_empty() {
      report.is_unchanged_by_few(result.sections, @slices(edition))
    }
  }

  // Nor can they pass one off with `Corrupt`, which only carries sections that have two to spare,
  // and never the whole report.
  claim every report: Report {
    if sender.is_edition_of(edition, report) and fails Corrupt { sections } {
      report.is_unchanged_by_few(sections, @slices(edition))
    }
  }

  claim if fails Corrupt { sections } {
    sections.size < edition.thresholds.size
      and every threshold in edition.thresholds[..sections.size] {
        threshold + 2 <= @count(edition)
      }
  }

  // One bad text never costs a section that has two messages to spare.
  claim every report: Report {
    if @holds_one_bad_text_at_most(edition, report) {
      if fails Corrupt { sections } {
        report.has_exactly(sections, @count(edition) - 2) and sections.is_prefix_of(report.sections)
      } else {
        succeeds and report.has_exactly(result.sections, @count(edition) - 2)
      }
    }
  }

  // Nor does it cost a complete report that has one to spare, unless repair finds two different
  // reports with the fingerprint.
  claim every report: Report {
    if @holds_one_bad_text_at_most(edition, report)
        and edition.thresholds.all(threshold => threshold < @count(edition)) {
      if succeeds {
        result.sections == report.sections
      } else {
        any repair.matching_reports returned found {
          found.size >= 2 and repair.are_rivals(found, edition)
        }
      }
    }
  }

  // Until it's complete, a text that two spares show to be bad isn't used. The sections come from
  // the other messages, and the reading fails just if those are too few for one of them.
  claim every report: Report {
    if @holds_one_bad_text_at_most(edition, report)
        and report.shows_bad_text(@slices(edition))
        and edition.thresholds.any(threshold => threshold > @count(edition)) {
      fails == edition.thresholds.any(threshold => threshold == @count(edition))
        and if succeeds { result.sections.is_prefix_of(report.sections) }
    }
  }

  // Nothing that's held of another edition makes any difference.
  claim succeeds == (decode(edition, @slices(edition)) succeeds)
  claim if succeeds { result == decode(edition, @slices(edition)) }

  decode(edition, @slices(edition))
}

fn decode(edition: Edition, slices: [Slice]) -> Reading {
  proved require every slice in slices { slice.bytes.size == edition.slice_size }
  proved require have_distinct_indexes(slices)

  sections = repair.recover(edition, slices)
  var pending = List<Pending>()
  for rank in sections.size..edition.thresholds.size {
    threshold = edition.thresholds[rank]
    pending.push(Pending { rank, threshold, more_needed: threshold - slices.size })
  }

  Reading { sections, pending }
}
