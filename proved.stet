// Laws about several calls. This file is only here for its proofs, and users can't import it.

import ./inbox { Inbox }
import ./message { Edition }

// A text that arrives a second time changes nothing.
pub fn receive_twice(edit inbox: Inbox, text: Str) -> Bool {
  claim result

  _ = inbox.receive(text) catch _ { return true }
  after_first = copy inbox
  second = inbox.receive(text) catch _ { return false }
  second.is_duplicate and inbox == after_first
}

// A message of one revision makes no difference to what's read of another.
pub fn read_around_other_revision(edit inbox: Inbox, edition: Edition, text: Str) -> Bool {
  claim result

  before = inbox.read(edition) catch _ { return true }
  arrival = inbox.receive(text) catch _ { return true }
  if arrival.edition.label == edition.label { return true }
  after = inbox.read(edition) catch _ { return false }
  after == before
}
