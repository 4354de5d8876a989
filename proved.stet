// Laws about several calls. They're only here for their proofs, and users can't import them.
//
// The laws are in laws/, by subject, and this file has what they share. A law that's given an inbox
// sends its report with that inbox's keyword, if it has one.

part laws/sending, laws/receiving, laws/texts, laws/topping_up, spec/proved, proofs/proved

import ./armor
import ./columns { Report, Slice, Stream, Threshold }
import ./inbox { Arrival, Inbox, Pending, Reading, Refusal }
import ./message { Edition, Label, max_sections }
import ./outbox { Outbox }
import ./plan { Budget, TooLarge }
import ./request
import ./routing { Keyword }
import ./sender { Encoded, Section }
import ./triage

// A bad text passes for a message of the report, though it wasn't sent. That takes the right check
// digits, and the edition's whole header and size. Each law says how many it allows.
pub type Delivery = exact | wrong | not_sent | too_many_bad_texts

// Returns the index of the message that a text is a copy of, apart from its keyword and whitespace.
fn find_original(sent: Encoded, text: Str) -> Size? {
  claim if result is some(index) {
    message.parse(routing.strip(sent.keyword, text))
      == message.parse(routing.strip(sent.keyword, sent.messages[index]))
  }

  body = routing.strip(sent.keyword, text)
  sent.messages.find_where(original => routing.strip(sent.keyword, original) == body)
}

// How a call of `receive` ended, as a value that a law can compare.
type Outcome = arrived(Arrival) | refused(Refusal)

fn outcome(edit inbox: Inbox, text: Str) -> Outcome {
  arrival = inbox.receive(text) catch refusal { return :refused(refusal) }
  :arrived(arrival)
}
