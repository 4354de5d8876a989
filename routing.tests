test "a keyword is one word of 1 to 12 characters, and is kept as it was written" {
  word = each("H", "dhis2", "HEALTH", "HEALTHREPORT", "#moh-2")
  expect Keyword(word).word == word
}

test "a keyword that's empty, too long or not one word is refused" {
  word = each("", "MY HEALTH", "HEALTHREPORTS", " ", " HEALTH", "HEALTH ", "HEALTH\n", "A\tB")
  expect Keyword(word) fails BadKeyword {}
}

test "a keyword that a gateway could change is refused" {
  expect Keyword(each("MY_HEALTH", "@moh", "US$", "SANTÉ", "A[1]", "A\u{0}")) fails BadKeyword {}
}

test "only a whole first word is stripped, and only once" {
  keyword = Keyword("Health")
  expect strip(keyword, each("Health abc", "hEALTH   abc\r\n", "\t HEALTH \nabc", " abc ")) == "abc"
  expect strip(keyword, "Health Health abc") == "Health abc"
  expect strip(none, " Health abc\n") == "Health abc"
  for text in ["Healthabc", "Health\tabc", "Healthy abc", "Heal abc", "abc Health", "Health", ""] {
    expect strip(keyword, text) == text
  }
}
