// Lemmas for the proofs of `deliver` and `send_joined`.

part of proved

proof fn good_slices_never_conflict(report: Report) {
  claim every one: Slice {
    every other: Slice {
      if report.has_slice(one) and report.has_slice(other) {
        one == other or one.index != other.index or one.bytes.size != other.bytes.size
      }
    }
  }
}

proof fn has_checked_body(keyword: Keyword?, text: Str) {
  require is_one_text(keyword, text)

  spec body = routing.strip(keyword, text)
  claim armor.passes_check(body.bytes) and not body.has(' ')
}
