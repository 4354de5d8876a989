// The laws leave some cases out. These show that an ordinary delivery isn't one of them.

const label = Label { report: 41, revision: 2 }
const budget = Budget { messages: 4, characters: 33 }

fn sample() -> List<Section> {
  [Section { content: "cholera 3" }, Section { content: "ORS 1200, zinc 340, amoxicillin 75" }]
}

test "a delivery with losses, repeats, stray texts and another revision is exact" {
  sent = triage.encode(label, sample(), budget).messages
  other = triage.encode(Label { report: 41, revision: 3 }, sample(), budget).messages
  texts: List<Text> = [
    sent[3],
    other[0],
    "Call me",
    " {sent[3]}\n",
    sent[1],
    sent[2][..20],
    sent[0],
  ]

  var inbox = Inbox()
  expect deliver(edit inbox, label, sample(), budget, texts[..each(0..=texts.size)]) == :exact
}

test "a forgery with the edition's own header is outside the law" {
  sent = triage.encode(label, sample(), budget).messages
  var forged = message.parse(sent[0]) else panic("not a message")
  forged.slice.bytes[1] ^= 1

  var inbox = Inbox()
  texts = [message.write(forged.edition, forged.slice)]
  expect deliver(edit inbox, label, sample(), budget, texts) == :impostor
}

test "one forgery is inside the law for bad texts, and two are outside it" {
  var texts = triage.encode(label, sample(), budget).messages, inbox = Inbox()
  for index, expected in [Delivery.exact, Delivery.impostor] {
    var forged = message.parse(texts[index]) else panic("not a message")
    forged.slice.bytes[1] ^= 1
    texts[index] = message.write(forged.edition, forged.slice)
    expect deliver_with_bad_text(edit inbox, label, sample(), budget, texts) == expected
  }
}

test "a message is filed under its own edition, and not under another revision or content" {
  edition = triage.encode(label, sample(), budget).edition
  var changed = sample(), inbox = Inbox()
  changed[0] = Section { content: "cholera 8" }

  revised = Label { report: 41, revision: 3 }
  expect send_other_revision(edit inbox, edition, revised, sample(), budget, 0)
  expect send_other_revision(edit inbox, edition, label, changed, budget, 0)
  expect not send_other_revision(edit inbox, edition, label, sample(), budget, 0)
}

test "a report is sent just if its weakest texts fit, whatever its limits" (
  parts: List<(u8, Threshold)>,
  messages: triage.MessageCount,
) {
  filler = List.filled(2000, u8(7))
  sections = parts.map(((size, max_threshold)) => Section {
    content: filler[..size],
    max_threshold,
  }) + [Section { content: filler }]

  var needed: Size = 0
  _ = triage.encode(label, sections, Budget { messages, characters: 0 }) catch TooLarge(too_large) {
    needed = too_large.characters_needed
  }

  for characters in [needed - 1, needed] {
    expect encode_beside_weakest(label, sections, Budget { messages, characters })
  }
}

test "an outbox gives out the whole of an allowance, and no more" {
  sent = triage.encode(label, sample(), budget)
  text = Inbox().request(sent.edition) else panic("there's no request")
  var outbox = Outbox()
  outbox.keep(sent, 5)
  expect answer_all(edit outbox, sent.edition, [text, "Call me", text, text]) == 5
}

test "topping up after losses, a repeat and a stray text is exact" {
  sent = triage.encode(label, sample(), budget).messages
  texts: List<Text> = [sent[3], "Call me", " {sent[3]}\n", sent[1], sent[0]]
  arrived = texts[..each(0..=texts.size)]
  var inbox = Inbox(), outbox = Outbox()
  expect top_up(
    edit inbox,
    edit outbox,
    label,
    sample(),
    budget,
    arrived,
    each(0, 1),
    each(0, 1, 9),
  ) == :exact
}

test "a report with a keyword is inside the laws, however the keyword arrives" {
  keyword = Keyword("Moh")
  sent = triage.encode(label, sample(), budget, keyword)
  texts: List<Text> = [sent.messages[3], "mOH  {sent.messages[1][4..]}\n", sent.messages[0][4..]]
  var inbox = Inbox(keyword), outbox = Outbox()
  expect deliver(edit inbox, label, sample(), budget, texts) == :exact
  expect deliver_with_bad_text(edit inbox, label, sample(), budget, texts) == :exact
  expect top_up(edit inbox, edit outbox, label, sample(), budget, texts, 1, 0) == :exact

  text = Inbox().request(sent.edition) else panic("there's no request")
  outbox.keep(sent, 5)
  expect answer_all(edit outbox, sent.edition, [text, text]) == 5
}

test "the law for keywords files a message behind the keyword, and not behind another word" {
  body = triage.encode(label, sample(), budget).messages[0]
  word = each("mOH", "Water")
  var inbox = Inbox(Keyword("Moh"))
  expect receive_behind_word(edit inbox, " {word}  {body}\n", word, "  ", body)
  expect inbox.editions().is_empty() == (word == "Water")
}
