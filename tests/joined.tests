// Runs texts together, as a paste or a gateway might, using only what the package's users can see.

import random
import triage { Budget, Inbox, Keyword, Label, Outbox, Section }
import ../samples { ask, label }

test "a message that's pasted twice doesn't give a second total" {
  totals = "visits 1204, malaria 311, pneumonia 87, diarrhea 142, births 36, deaths 4, "
    + "dysentery 12, TB 20, cholera 3"
  sections = [Section { content: totals }, Section { content: "ORS 1200 left" }]
  sent = triage.encode(label, sections, Budget { messages: 2 })
  expect sent.messages.all(text => text.size <= 154) and sent.edition.thresholds == [1, 2]

  var inbox = Inbox()
  _ = inbox.receive(sent.messages[0])
  expect inbox.receive(sent.messages[0].repeat(2)) fails :unreadable
  expect inbox.editions() == [sent.edition]
  expect inbox.read(sent.edition).sections[0] == totals.bytes
}

test "a message is unreadable with itself, its sibling, a revision or a request behind it" {
  content = "x".repeat(each(1..=100))
  budget = Budget { messages: 2 }
  sent = triage.encode(label, [Section { content }], budget)
  revised = triage.encode(Label { ..label, revision: 1 }, [Section { content }], budget)

  var inbox = Inbox()
  request = ask(inbox, sent)
  for second in [sent.messages[0], sent.messages[1], revised.messages[0], request] {
    expect inbox.receive(sent.messages[0] + second) fails :unreadable
  }

  expect inbox.editions().is_empty()
}

// A message, with its keyword or stripped of it, or a request, for a report of any label and size.
fn any_text(keyword: Keyword, edit rng: random.Rng) -> Text {
  drawn = Label { report: u32(rng.below(1 << rng.below(33))), revision: u32(rng.below(4)) }
  content = rng.bytes(rng.below(200))
  budget = Budget { messages: rng.between(1, 6), characters: 300 }
  sent = triage.encode(drawn, [Section { content }], budget, keyword)
  text = sent.messages[rng.below(budget.messages)]
  match rng.below(4) {
    0 => text
    1 => ask(Inbox(), sent)
    else => text[keyword.word.size + 1..]
  }
}

test "two or three texts of any kind are unreadable at both ends" (seed: Int) {
  keyword = Keyword("HEALTH")
  var rng = random.new(seed), inbox = Inbox(keyword), outbox = Outbox()
  var joined = any_text(keyword, edit rng)
  for _ in 0..2 {
    joined += any_text(keyword, edit rng)
    expect inbox.receive(joined) fails :unreadable
    expect outbox.answer(joined) fails :unreadable
  }
}
