// What an inbox holds and lacks, as the claims about its requests describe it.

part of inbox

// How many sections `read` gives, in the reading or with `Corrupt`.
spec fn Inbox.given(self, edition: Edition) -> Int {
  (@read(edition).sections.size) catch corrupt { corrupt.sections.size }
}

// Whether none of these messages is held, and every other below them is.
spec fn Inbox.are_lowest_missing(self, edition: Edition, indexes: [u8]) -> Bool {
  request.are_ascending(indexes, edition.message_count) and every index in indexes {
    not has_index(@slices(edition), index)
      and every lower in 0..index { indexes.has(lower) or has_index(@slices(edition), lower) }
  }
}

spec fn has_index(slices: [Slice], index: Int) -> Bool { slices.any(slice => slice.index == index) }
