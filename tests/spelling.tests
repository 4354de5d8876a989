// Looks for a second way to write a text, using only what the package's users can see.

import triage { Budget, Encoded, Inbox, Label, Outbox, Section }

fn short_report(number: Int) -> Encoded {
  detail = "x".repeat(260)
  sections = [Section { content: "cholera 3" }, Section { content: detail }]
  triage.encode(Label { report: u32(number), revision: 0 }, sections, Budget { messages: 5 })
}

test "check digits that nobody would write are unreadable" {
  for number in 0..3000 {
    sent = short_report(number)
    var inbox = Inbox(), outbox = Outbox()
    outbox.keep(sent, 5)
    message = sent.messages[1]
    _ = inbox.receive(message)
    request = inbox.request(sent.edition) else panic("there's no request")

    for ending in ["?;", "?<", "?=", "?>", "??"] {
      expect inbox.receive(message[..message.size - 2] + ending) fails :unreadable
      expect outbox.answer(request[..request.size - 2] + ending) fails :unreadable
    }
  }
}
