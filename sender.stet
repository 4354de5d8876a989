// The sender's side: a report goes in, and its messages come out.

import sha256
import ./armor
import ./columns { Report, Slice, Stream, Threshold }
import ./erasure { max_points }
import ./message { Edition, Fingerprint, Label, Message, fingerprint_bits, max_sections }
import ./plan { Budget, Job, TooLarge }
import ./routing { Keyword }

// `max_threshold` insists that this section, and so each more urgent one, needs no more messages
// than that.
pub data Section { content: [u8], max_threshold: Threshold = max_points }

// `edition.thresholds` says how many of the messages each section needs.
pub data Encoded { edition: Edition, messages: List<Text>, keyword: Keyword? = none }

pub data NoSections {}

NoSections is Shown {
  fn text(self) -> Text { "a report needs at least one section" }
}

// Does the work of `triage.encode`, whose claims are the ones that users read. The claims here are
// for the package's own proofs, which have to know what's inside each message.
pub fn encode(
  label: Label,
  sections: [Section],
  budget: Budget,
  keyword: Keyword? = none,
) -> Encoded {
  // `triage.encode` promises the budget to users. Claiming it here too keeps that proof short.
  claim if succeeds {
    result.messages.size == budget.messages and result.keyword == keyword
  }

  claim if succeeds {
    every text in result.messages { text.size <= budget.characters }
  }

  // Each message has the edition, its own index, and that index's slice of these very sections.
  claim if succeeds {
    is_edition_of(result.edition, report_of(sections, result.edition))
  }

  claim if succeeds {
    every index, text in result.messages {
      message.parse(routing.strip(keyword, text)) is some(parsed)
        and parsed.edition == result.edition
        and parsed.slice.index == index
        and report_of(sections, result.edition).has_slice(parsed.slice)
    }
  }

  if sections.is_empty() { fail NoSections {} }

  // A header can't count this many, so no number of characters would do.
  if sections.size > max_sections {
    fail TooLarge { messages: budget.messages, characters_needed: Int.max_value() }
  }

  stream = Stream(sections.map(section => section.content))
  job = Job { label, ends: stream.ends, budget, prefix_size: routing.prefix(keyword).size }
  thresholds = job.choose(sections.map(section => section.max_threshold))
  slice_size = columns.count(stream.ends, thresholds)
  edition = Edition(label, budget.messages, thresholds, fingerprint(stream), slice_size)
  slices = columns.spread(stream, thresholds, budget.messages)
  Encoded { edition, messages: slices.map(slice => write(keyword, edition, slice)), keyword }
}

fn write(keyword: Keyword?, edition: Edition, slice: Slice) -> Text {
  proved require slice.index < edition.message_count and slice.bytes.size == edition.slice_size

  claim armor.is_same_in_gsm(result.bytes)
  claim if keyword is some(given) { given.begins(result.bytes) }
  claim message.parse(routing.strip(keyword, result)) == Message { edition, slice }

  body = message.write(edition, slice)
  prove routing.is_word(body.bytes)
  routing.prefix(keyword) + body
}

// Tells apart two reports that were given the same label by mistake.
pub fn fingerprint(stream: Stream) -> Fingerprint {
  // It covers the whole stream.
  claim result == fingerprint_of(stream.bytes)

  Int(sha256.sha256(stream.bytes).load_be32(0) >> (32 - fingerprint_bits))
}

pub spec fn fingerprint_of(bytes: [u8]) -> Int {
  opaque
  digest = sha256.sha256_of(bytes)
  digest[0] * 65_536 + digest[1] * 256 + digest[2]
}

pub spec fn is_edition_of(edition: Edition, report: Report) -> Bool {
  edition.thresholds == report.thresholds
    and report.sections.size == report.thresholds.size
    and (every section in report.sections { section.size <= 1 << 56 })
    and edition.fingerprint == fingerprint_of(columns.joined(report.sections))
}

pub spec fn report_of(sections: [Section], edition: Edition) -> Report {
  Report { sections: sections.map(section => section.content), thresholds: edition.thresholds }
}
