// A lemma for the proof that two texts run together are unreadable.

part of routing

// Only the first text's keyword is taken off, so the second's leaves a space in the body.
pub proof fn bodies_join(keyword: Keyword?, first: [u8], second: [u8]) {
  require not first.is_empty() and first.trim() == first
  require not second.is_empty() and second.trim() == second
  require not body_of(keyword, second).has(' ')

  spec body = body_of(keyword, first + second)
  claim body == body_of(keyword, first) + body_of(keyword, second) or body.has(' ')
}
