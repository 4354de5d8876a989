// The receiver's side: an inbox files texts as they arrive. reading.stet gets sections out of it,
// and asking.stet asks for what it lacks.

part reading, asking, spec/inbox

import ./armor
import ./columns { Report, Slice, Threshold, have_distinct_indexes }
import ./message { Edition, Message }
import ./repair { Corrupt }
import ./request { Request }
import ./routing { Keyword }
import ./sender

// The messages that have arrived from one sender, for any number of reports and revisions.
pub type Inbox {
  pub readonly keyword: Keyword?,
  held: Map<Edition, List<Slice>>,
  finished: Set<Edition>,
}
  claim every edition, slices in @held {
    every slice in slices {
      slice.index < edition.message_count and slice.bytes.size == edition.slice_size
    }
  }

  // An edition is only listed while it has a message.
  claim every _, slices in @held { not slices.is_empty() }

  // No message is held twice.
  claim every _, slices in @held { have_distinct_indexes(slices) }

  // Nothing is held of a finished edition, and only forgetting undoes finishing.
  claim every edition, _ in @held { not @finished.has(edition) }
  claim every method except [finish, forget] { identical(@finished, old @finished) }

pub data Arrival { edition: Edition, is_duplicate: Bool }

// A conflict is a message with the same edition and index as an earlier one, and other content.
pub type Refusal = unreadable | conflict | finished

Refusal is Shown {
  fn text(self) -> Text {
    match self {
      :unreadable => "the text is damaged, or isn't part of a report"
      :conflict => "the message contradicts an earlier copy of it"
      :finished => "the message is part of an edition that's finished"
    }
  }
}

// Gateways vary, so an inbox with a keyword accepts a message that has it in any case, or has none.
pub fn Inbox.new(take keyword: Keyword? = none) -> Inbox {
  claim result.keyword == old keyword
  claim every edition: Edition {
    result.count(edition) == 0 and not result.is_finished(edition)
  }

  Inbox { keyword, held: Map(), finished: Set() }
}

// Keeps a message, and says which edition it belongs to.
pub fn Inbox.receive(edit self, text: Str) -> Arrival fails Refusal {
  claim never panics
  claim terminates
  claim if fails { identical(self, old self) }

  spec body = routing.strip(old @keyword, text)
  claim if not armor.passes_check(body.bytes) { fails :unreadable }
  claim if message.parse(body) is some(arrived) {
    if (old self).is_finished(arrived.edition) {
      fails :finished
    } else if (old self).slices(arrived.edition).any(held => held.index == arrived.slice.index) {
      identical(self, old self)
        and succeeds == (old self).slices(arrived.edition).has(arrived.slice)
        and if succeeds {
          result.is_duplicate and result.edition == arrived.edition
        } else {
          fails :conflict
        }
    } else {
      succeeds
        and not result.is_duplicate
        and result.edition == arrived.edition
        and @slices(arrived.edition) == (old self).slices(arrived.edition) + [arrived.slice]
    }
  } else {
    fails :unreadable
  }

  // A message never adds to another report or revision.
  claim if succeeds {
    every other: Edition {
      other == result.edition or @slices(other) == (old self).slices(other)
    }
  }

  Message { edition, slice } = message.parse(routing.strip(@keyword, text)) else fail :unreadable
  if @finished.has(edition) { fail :finished }
  if @slices(edition).first_where(held => held.index == slice.index) is some(earlier) {
    if earlier != slice { fail :conflict }
    return Arrival { edition, is_duplicate: true }
  }

  @held.get_or_insert(edition, []).push(slice)
  Arrival { edition, is_duplicate: false }
}

// Returns how many different messages of an edition have arrived.
pub fn Inbox.count(self, edition: Edition) -> Size { @slices(edition).size }

// Returns the editions of which any message is held, in the order that they first arrived.
pub fn Inbox.editions(self) -> List<Edition> {
  claim every edition: Edition { result.has(edition) == (@count(edition) > 0) }
  claim result.all_distinct(edition => edition)

  @held.keys()
}

// Drops an edition's messages for good. Until it's forgotten, any that arrive later are refused,
// and none is asked for.
pub fn Inbox.finish(edit self, edition: Edition) {
  claim @count(edition) == 0 and @is_finished(edition) and @differs_only_in(old self, edition)

  @forget(edition)
  @finished.add(edition)
}

// Drops an edition's messages, and undoes finishing it. Any that arrive later are counted afresh.
pub fn Inbox.forget(edit self, edition: Edition) {
  claim @count(edition) == 0 and not @is_finished(edition) and @differs_only_in(old self, edition)

  @held.retain((other, _) => other != edition)
  @finished.swap_remove(edition)
}

internal fn Inbox.slices(self, edition: Edition) -> [Slice] {
  if @held.get(edition) is some(slices) { slices } else { [] }
}
