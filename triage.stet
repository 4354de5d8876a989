// Spreads a report across text messages, so that any few of them yield its most urgent sections,
// and more reveal the rest.

pub module

import ./columns
import ./erasure
import ./message
import ./plan
import ./sender

pub type Fingerprint = message.Fingerprint

// From 1 to 256. The erasure code works on bytes, and has no room for more.
pub type MessageCount = erasure.PointCount

pub type Budget = plan.Budget
pub type Edition = message.Edition
pub type Encoded = sender.Encoded
pub type Label = message.Label
pub type NoSections = sender.NoSections
pub type Section = sender.Section
pub type Threshold = columns.Threshold
pub type TooLarge = plan.TooLarge

// Returns the messages to send for a report, whose sections are given most urgent first. The same
// arguments always give the same messages, so a lost one can be made again.
pub fn encode(label: Label, sections: [Section], budget: Budget) -> Encoded
    fails plan.TooLarge | sender.NoSections {
  sender.encode(label, sections, budget)
}
