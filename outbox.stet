// Keeps reports that have been sent, and answers requests for their messages.

import ./message { Edition }
import ./request
import ./routing { Keyword }
import ./sender { Encoded }

pub type Outbox { kept: Map<Edition, Kept> }
  claim every edition, kept in @kept { are_messages_of(kept.messages, edition, kept.keyword) }

type Kept { messages: List<Text>, keyword: Keyword?, allowance: Size }

// `withheld` is how many more were asked for than the allowance covered.
pub data Answer { edition: Edition, messages: List<Text>, withheld: Size }

pub type CannotAnswer = unreadable | not_kept(Edition)

CannotAnswer is Shown {
  fn text(self) -> Text {
    match self {
      :unreadable => "the text is damaged, or isn't a request"
      :not_kept(edition) => {
        label = edition.label
        "that edition of report {label.report}, revision {label.revision}, isn't kept"
      }
    }
  }
}

// Since the report was encoded, messages were removed, reordered or taken from another edition, or
// their keyword was changed.
pub data Altered {}

Altered is Shown {
  fn text(self) -> Text { "these aren't all of the edition's messages, in order" }
}

pub fn Outbox.new() -> Outbox {
  claim every edition: Edition { result.allowance(edition) is none }

  Outbox { kept: Map() }
}

// Keeps a report, as `encode` returned it. `allowance` is how many further messages may be given
// out, over all requests, and replaces any that the edition had.
pub fn Outbox.keep(edit self, take sent: Encoded, allowance: Size) fails Altered {
  claim never panics
  claim terminates
  claim succeeds == are_messages_of(old sent.messages, old sent.edition, old sent.keyword)
  claim if succeeds {
    @allowance(old sent.edition) == allowance
      and @messages(old sent.edition) == old sent.messages
      and @keyword(old sent.edition) == old sent.keyword
      and @differs_only_in(old self, old sent.edition)
  } else {
    identical(self, old self)
  }

  Encoded { edition, messages, keyword } = take sent
  if not are_messages_of(messages, edition, keyword) { fail Altered {} }
  @kept[edition] = Kept { messages, keyword, allowance }
}

// Whether these are all of an edition's messages, in order, each behind any keyword.
fn are_messages_of(texts: [Text], edition: Edition, keyword: Keyword?) -> Bool {
  prefix = routing.prefix(keyword)
  texts.size == edition.message_count and every index, text in texts {
    text.starts_with(prefix)
      and message.parse(routing.strip(keyword, text)) is some(parsed)
      and parsed.edition == edition
      and parsed.slice.index == index
  }
}

// Returns the messages that a request asks for, lowest first, as far as the allowance goes. A
// repeated request is answered and deducted again, since the first answer may have been lost.
pub fn Outbox.answer(edit self, text: Str) -> Answer fails CannotAnswer {
  claim never panics
  claim terminates
  claim if fails { identical(self, old self) }
  claim if request.parse(text) is some(wanted) {
    if (old self).allowance(wanted.edition) is some(left) {
      succeeds
        and result.edition == wanted.edition
        and result.messages.size == min(wanted.indexes.size, left)
        and result.messages.size + result.withheld == wanted.indexes.size
        and @allowance(wanted.edition) == left - result.messages.size
        and every at, given in result.messages {
          given == (old self).messages(wanted.edition)[wanted.indexes[at]]
        }
    } else {
      fails :not_kept(edition) and edition == wanted.edition
    }
  } else {
    fails :unreadable
  }

  claim if succeeds {
    @messages(result.edition) == (old self).messages(result.edition)
      and @keyword(result.edition) == (old self).keyword(result.edition)
      and @differs_only_in(old self, result.edition)
  }

  // Each message that's sent again begins with its report's keyword and a space.
  claim if succeeds and @keyword(result.edition) is some(keyword) {
    every given in result.messages { keyword.begins(given.bytes) }
  }

  asked = request.parse(text) else fail :unreadable
  edit kept = @kept.get(asked.edition) else fail :not_kept(asked.edition)

  count = min(asked.indexes.size, kept.allowance)
  kept.allowance -= count
  Answer {
    edition: asked.edition,
    messages: asked.indexes[..count].map(index => kept.messages[index]),
    withheld: asked.indexes.size - count,
  }
}

// Returns what's left of an edition's allowance, or none if it isn't kept.
pub fn Outbox.allowance(self, edition: Edition) -> Size? { @kept.get(edition)?.allowance }

// Returns the editions in the order that they were first kept.
pub fn Outbox.editions(self) -> List<Edition> {
  claim every edition: Edition { result.has(edition) == (@allowance(edition) is not none) }
  claim result.all_distinct(edition => edition)

  @kept.keys()
}

// Drops an edition's messages, and its allowance.
pub fn Outbox.forget(edit self, edition: Edition) {
  claim @allowance(edition) is none and @differs_only_in(old self, edition)

  @kept.retain((other, _) => other != edition)
}

spec fn Outbox.messages(self, edition: Edition) -> [Text] {
  if @kept.get(edition) is some(kept) { kept.messages } else { [] }
}

spec fn Outbox.keyword(self, edition: Edition) -> Keyword? { (try @kept.get(edition)).keyword }

spec fn Outbox.differs_only_in(self, before: Outbox, edition: Edition) -> Bool {
  every other: Edition {
    other == edition or @kept.get(other) == before.kept.get(other)
  }
}
