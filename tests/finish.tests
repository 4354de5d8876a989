// Has messages arrive late, using only what the package's users can see.

import random
import triage { Budget, Inbox, Label, Section }

test "a report that's been stored isn't asked for again when its last messages arrive" {
  var rng = random.new(1), inbox = Inbox()
  contents = [39, 73, 1065].map(size => rng.bytes(size))
  sections = contents.map(content => Section { content })
  sent = triage.encode(Label { report: 41, revision: 0 }, sections, Budget { messages: 14 })
  for text in sent.messages[..12] { _ = inbox.receive(text) }
  expect inbox.read(sent.edition).sections == contents

  inbox.forget(sent.edition)
  for text in sent.messages[12..] {
    _ = inbox.receive(text) catch _ {}
  }

  expect inbox.editions().is_empty()
  expect inbox.request(sent.edition) fails _
}
