// Lemmas for the proof that repair blames the right slice.

part of repair

proof fn dissenter_is_bad(report: Report, slices: [Slice], suspect: Int, column: Int) {
  require 0 <= suspect < slices.size, 0 <= column < slices[suspect].bytes.size
  require report.is_agreed(slices.without(suspect), column), not report.is_agreed(slices, column)

  claim not report.has_slice(slices[suspect])
}

// Whether just one slice is bad, and each section after the agreed ones has just one spare.
spec fn can_be_completed(
  report: Report,
  edition: Edition,
  slices: [Slice],
  agreed: Gathered,
) -> Bool {
  is_edition_of(edition, report)
    and report.impostors(slices) == 1
    and agreed.follows(report)
    and agreed.sections.size < edition.thresholds.size
    and edition.thresholds[agreed.sections.size..].all(threshold => threshold + 1 == slices.size)
}
