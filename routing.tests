test "a keyword is one word of 1 to 12 characters, and is kept as it was written" {
  word = each("H", "dhis2", "HEALTH", "HEALTHREPORT", "#moh-2")
  expect Keyword(word).word == word
}

test "a keyword that's empty, too long or not one word is refused" {
  word = each("", "MY HEALTH", "HEALTHREPORTS", " ", " HEALTH", "HEALTH ", "HEALTH\n", "A\tB")
  expect Keyword(word) fails BadKeyword {}
}

test "a keyword that a gateway could change is refused" {
  expect Keyword(each("MY_HEALTH", "@moh", "US$", "SANTÉ", "A[1]", "A\u{0}")) fails BadKeyword {}
}
