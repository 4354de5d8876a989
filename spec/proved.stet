// Reports and texts, as the laws describe them.

part of proved

// Whether each message has the edition, its own index, and that index's slice of these sections.
spec fn is_encoding(sent: Encoded, sections: [Section]) -> Bool {
  report = sender.report_of(sections, sent.edition)
  sender.is_edition_of(sent.edition, report) and every index, text in sent.messages {
    message.parse(routing.strip(sent.keyword, text)) is some(parsed)
      and parsed.edition == sent.edition
      and parsed.slice.index == index
      and report.has_slice(parsed.slice)
  }
}

// Whether this is a message or a request, with no whitespace around it.
spec fn is_one_text(keyword: Keyword?, text: Str) -> Bool {
  not text.is_empty()
    and text.trim() == text
    and (message.parse(routing.strip(keyword, text)) is not none or request.parse(text) is not none)
}
