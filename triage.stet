// Spreads a report across text messages, so that any few of them yield its most urgent sections,
// and more reveal the rest.

pub module

// Anyone can text the receiver, and its program may have this line too. So every guard that the
// package reaches has to be proved, even one in std.
must not panic

import ./armor
import ./columns
import ./erasure
import ./inbox
import ./message
import ./outbox
import ./plan
import ./repair
import ./routing
import ./sender

// From 1 to 256. The erasure code works on bytes, and has no room for more.
pub type MessageCount = erasure.PointCount

// How many messages it takes to recover a section.
pub type Threshold = columns.Threshold

// What a report is called, and which encoding of it a message comes from.
pub type Label = message.Label
pub type Edition = message.Edition
pub type Fingerprint = message.Fingerprint

// The first word of each message, by which a shared short code routes it.
pub type Keyword = routing.Keyword
pub type BadKeyword = routing.BadKeyword

// For sending.
pub type Section = sender.Section
pub type Budget = plan.Budget
pub type Encoded = sender.Encoded
pub type NoSections = sender.NoSections
pub type TooLarge = plan.TooLarge

// For receiving.
pub type Inbox = inbox.Inbox
pub type Arrival = inbox.Arrival
pub type Reading = inbox.Reading
pub type Pending = inbox.Pending
pub type Refusal = inbox.Refusal
pub type Corrupt = repair.Corrupt

// For topping up.
pub type CannotAsk = inbox.CannotAsk
pub type Outbox = outbox.Outbox
pub type Altered = outbox.Altered
pub type Answer = outbox.Answer
pub type CannotAnswer = outbox.CannotAnswer

// Returns the messages to send for a report, whose sections are given most urgent first. The same
// arguments always give the same messages, so a lost one can be made again. A keyword and its space
// come out of each message's characters.
pub fn encode(
  label: Label,
  sections: [Section],
  budget: Budget,
  keyword: Keyword? = none,
) -> Encoded fails NoSections | TooLarge {
  claim never panics
  claim terminates
  claim if succeeds {
    result.edition.label == label and result.edition.thresholds.size == sections.size
  }

  // A more urgent section never needs more messages than a less urgent one, or than its limit.
  claim if succeeds {
    every rank, threshold in result.edition.thresholds {
      threshold <= min(budget.messages, sections[rank].max_threshold)
        and every urgent in 0..rank { result.edition.thresholds[urgent] <= threshold }
    }
  }

  // The budget is never exceeded.
  claim if succeeds {
    result.messages.size == budget.messages
      and every text in result.messages { text.size <= budget.characters }
  }

  // Each message begins with the keyword, as it was written, and a space.
  claim if succeeds and keyword is some(given) {
    every text in result.messages { given.begins(text.bytes) }
  }

  // A gateway that mistakes ASCII for GSM changes nothing.
  claim if succeeds {
    every text in result.messages { armor.is_same_in_gsm(text.bytes) }
  }

  // No two messages are the same.
  claim if succeeds { result.messages.all_distinct(text => text) }

  sender.encode(label, sections, budget, keyword)
}
