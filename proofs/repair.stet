// Lemmas for the proof that repair blames the right slice.

part of repair

proof fn dissenter_is_bad(report: Report, slices: [Slice], suspect: Int, column: Int) {
  require 0 <= suspect < slices.size, 0 <= column < slices[suspect].bytes.size
  require report.is_agreed(slices.without(suspect), column), not report.is_agreed(slices, column)

  claim not report.has_slice(slices[suspect])
}
