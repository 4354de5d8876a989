const label = Label { report: 41, revision: 2 }

// Offices won't all upgrade at once, so these must never change. They were worked out by a separate
// program, from the description of the format.
const known_messages: List<Text> = [
  `0)P%R7FZ)B>Uc!5AR"4=e1KorU&540dKV`,
  `0)P%S&FvM+i6vt8FDQ!KKU.O39sa4G5Vk`,
  `0)P%UhF<wy;oFM10u9*?PMYMZUjI1H.z.`,
  `0)P%WKGIB,?5ip3V:Bl-wv;APr/+1d#V(`,
]

test "a whole report, as it's sent" {
  sections = [
    Section { content: "cholera 3" },
    Section { content: "ORS 1200, zinc 340, amoxicillin 75" },
  ]

  sent = encode(label, sections, Budget { messages: 4, characters: 33 })
  expect sent.edition.thresholds == [2, 3]
  expect sent.messages == known_messages
}

test "a report with no sections is refused" {
  expect encode(label, [], Budget { messages: 4 }) fails NoSections {}
}

test "a report that's over budget is refused" {
  content = "x".repeat(500)
  expect encode(label, [Section { content }], Budget { messages: 4 }) fails TooLarge { .. }
  expect encode(label, [Section { content }], Budget { messages: 5 }) succeeds
  expect encode(label, [Section { content, max_threshold: 4 }], Budget {
    messages: 5,
  }) fails TooLarge { .. }
}
