// The laws leave some cases out. These show that an ordinary delivery isn't one of them.

import ./samples { ask, damaged, encoded, keeping, label, tiny_contents, tiny_report }

const budget = samples.tiny_budget

fn tiny_sections() -> List<Section> { samples.sections_of(tiny_contents) }

test "a delivery with losses, repeats, stray texts and another revision is exact" {
  sent = tiny_report().messages
  other = tiny_report(revision: 3).messages
  texts: List<Text> = [
    sent[3],
    other[0],
    "Call me",
    " {sent[3]}\n",
    sent[1],
    sent[2][..20],
    sent[0],
  ]

  var inbox = Inbox()
  expect deliver(edit inbox, label, tiny_sections(), budget, texts[..each(0..=texts.size)])
    == :exact
}

test "a forgery with the edition's own header is outside the law" {
  texts = [damaged(tiny_report(), 0, 1, [1]).messages[0]]
  var inbox = Inbox()
  expect deliver(edit inbox, label, tiny_sections(), budget, texts) == :too_many_bad_texts
}

test "one forgery is inside the law for bad texts, and two are outside it" {
  var sent = tiny_report(), inbox = Inbox()
  for index, expected in [Delivery.exact, Delivery.too_many_bad_texts] {
    sent = damaged(sent, index, 1, [1])
    delivery = deliver_with_bad_text(edit inbox, label, tiny_sections(), budget, sent.messages)
    expect delivery == expected
  }
}

test "a message is filed under its own edition, and not under another revision or content" {
  edition = tiny_report().edition
  var changed = tiny_sections(), inbox = Inbox()
  changed[0] = Section { content: "cholera 8" }

  revised = Label { report: 41, revision: 3 }
  expect send_other_revision(edit inbox, edition, revised, tiny_sections(), budget, 0)
  expect send_other_revision(edit inbox, edition, label, changed, budget, 0)
  expect not send_other_revision(edit inbox, edition, label, tiny_sections(), budget, 0)
}

test "a report is sent just if its weakest texts fit, whatever its limits" (
  parts: List<(u8, Threshold)>,
  messages: triage.MessageCount,
) {
  filler = List.filled(2000, u8(7))
  sections = parts.map(((size, max_threshold)) => Section {
    content: filler[..size],
    max_threshold,
  }) + [Section { content: filler }]

  var needed: Size = 0
  _ = triage.encode(label, sections, Budget { messages, characters: 0 }) catch TooLarge(too_large) {
    needed = too_large.characters_needed
  }

  for characters in [needed - 1, needed] {
    expect encode_beside_weakest(label, sections, Budget { messages, characters })
  }
}

test "an outbox gives out the whole of an allowance, and no more" {
  sent = tiny_report()
  text = ask(Inbox(), sent)
  var outbox = keeping(sent, 5)
  expect answer_all(edit outbox, sent.edition, [text, "Call me", text, text]) == 5
}

test "topping up after losses, a repeat and a stray text is exact" {
  sent = tiny_report().messages
  texts: List<Text> = [sent[3], "Call me", " {sent[3]}\n", sent[1], sent[0]]
  arrived = texts[..each(0..=texts.size)]
  var inbox = Inbox(), outbox = Outbox()
  expect top_up(
    edit inbox,
    edit outbox,
    label,
    tiny_sections(),
    budget,
    arrived,
    each(0, 1),
    each(0, 1, 9),
  ) == :exact
}

test "a report with a keyword is inside the laws, however the keyword arrives" {
  keyword = Keyword("Moh")
  sent = encoded(tiny_contents, budget, keyword: keyword)
  texts: List<Text> = [sent.messages[3], "mOH  {sent.messages[1][4..]}\n", sent.messages[0][4..]]
  var inbox = Inbox(keyword), outbox = Outbox()
  expect deliver(edit inbox, label, tiny_sections(), budget, texts) == :exact
  expect deliver_with_bad_text(edit inbox, label, tiny_sections(), budget, texts) == :exact
  expect top_up(edit inbox, edit outbox, label, tiny_sections(), budget, texts, 1, 0) == :exact

  text = ask(Inbox(), sent)
  outbox.keep(sent, 5)
  expect answer_all(edit outbox, sent.edition, [text, text]) == 5
}

test "the law for keywords files a message behind the keyword, and not behind another word" {
  body = tiny_report().messages[0]
  word = each("mOH", "Water")
  var inbox = Inbox(Keyword("Moh"))
  expect receive_behind_word(edit inbox, " {word}  {body}\n", word, "  ", body)
  expect inbox.editions().is_empty() == (word == "Water")
}
