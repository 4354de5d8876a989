// Looks for a second way to write a text, using only what the package's users can see.

import ../samples { ask, encoded, holding, keeping, short_budget, short_contents }

test "check digits that nobody would write are unreadable" {
  for number in 0..3000 {
    sent = encoded(short_contents, short_budget, report: u32(number))
    var inbox = holding(sent, [1]), outbox = keeping(sent, 5)
    message = sent.messages[1]
    request = ask(inbox, sent)

    for ending in ["?;", "?<", "?=", "?>", "??"] {
      expect inbox.receive(message[..message.size - 2] + ending) fails :unreadable
      expect outbox.answer(request[..request.size - 2] + ending) fails :unreadable
    }
  }
}
