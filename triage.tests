import ./samples { label, tiny_report }

// These were worked out by a separate program, from the description of the format. A change to the
// format is costly: senders and receivers have to upgrade together, and saved texts can no longer
// be read. If you make one, work these out again, and add to README.md's list of earlier formats.
const known_messages: List<Text> = [
  `0)P%R7FZ)B>Uc!5AR"4=e1KorU&540dKV`,
  `0)P%S&FvM+i6vt8FDQ!KKU.O39sa4G5Vk`,
  `0)P%UhF<wy;oFM10u9*?PMYMZUjI1H.z.`,
  `0)P%WKGIB,?5ip3V:Bl-wv;APr/+1d#V(`,
]

test "a whole report, as it's sent" {
  sent = tiny_report(revision: 2)
  expect sent.edition.thresholds == [2, 3]
  expect sent.messages == known_messages
}

test "a report with no sections is refused" {
  expect encode(label, [], Budget { messages: 4 }) fails NoSections {}
}

test "a report that's over budget is refused" {
  content = "x".repeat(500)
  expect encode(label, [Section { content }], Budget { messages: 4 }) fails TooLarge { .. }
  expect encode(label, [Section { content }], Budget { messages: 5 }) succeeds
  expect encode(label, [Section { content, max_threshold: 4 }], Budget {
    messages: 5,
  }) fails TooLarge { .. }
}

test "one more message can raise an urgent section's threshold, unless it has a limit" {
  urgent = "x".repeat(28)
  detail = "x".repeat(614)
  var sections = [Section { content: urgent }, Section { content: detail }]
  expect encode(label, sections, Budget { messages: 7 }).edition.thresholds == [1, 7]
  expect encode(label, sections, Budget { messages: 8 }).edition.thresholds == [2, 7]

  sections[0].max_threshold = 1
  expect encode(label, sections, Budget { messages: 8 }).edition.thresholds == [1, 8]
}

test "the receiver's failures, as they're shown" {
  expect "{Refusal.finished}" == "the message is part of an edition that's finished"
  expect "{CannotAsk.finished}" == "the edition is finished"
  expect "{Refusal.conflict}" == "the message contradicts an earlier copy of it"
  expect "{CannotAsk.all_held}" == "every message is held, and they don't yield the section"

  corrupt = Corrupt { sections: [] }
  expect "{corrupt}" == "the messages don't add up to the report that they describe"
}
