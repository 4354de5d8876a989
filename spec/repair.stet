// Repair by the fingerprint, as the claims describe it.

part of repair

// Whether these are different reports, which all have the edition's fingerprint.
pub spec fn are_rivals(reports: [List<List<u8>>], edition: Edition) -> Bool {
  reports.all_distinct(sections => sections) and every sections in reports {
    sections.size == edition.thresholds.size
      and sender.fingerprint_of(columns.joined(sections)) == edition.fingerprint
  }
}

// Whether just one slice is bad, and each section after the agreed ones has just one spare.
spec fn can_be_completed(
  report: Report,
  edition: Edition,
  slices: [Slice],
  agreed: Gathered,
) -> Bool {
  is_edition_of(edition, report)
    and report.bad_text_count(slices) == 1
    and agreed.follows(report)
    and agreed.sections.size < edition.thresholds.size
    and edition.thresholds[agreed.sections.size..].all(threshold => threshold + 1 == slices.size)
}
