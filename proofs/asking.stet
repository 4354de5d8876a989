// A lemma for the proof that the held and the missing messages add up to all of them.

part of inbox

spec fn count_below(slices: [Slice], index: Int) -> Int {
  slices.count(slice => slice.index < index)
}

proof fn counts_next(slices: [Slice], index: Int) {
  require have_distinct_indexes(slices)

  claim count_below(slices, index + 1) == count_below(slices, index) + Int(has_index(slices, index))

  if not slices.is_empty() { counts_next(slices[..slices.size - 1], index) }
}
