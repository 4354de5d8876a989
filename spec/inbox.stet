// What an inbox holds and lacks, as the claims describe it.

part of inbox

internal spec fn Inbox.is_finished(self, edition: Edition) -> Bool { @finished.has(edition) }

spec fn Inbox.differs_only_in(self, before: Inbox, edition: Edition) -> Bool {
  every other: Edition {
    other == edition
      or (@slices(other) == before.slices(other)
        and @is_finished(other) == before.is_finished(other))
  }
}

// Whether this is an edition of the report, and each message that's held of it is one that was
// sent.
internal spec fn Inbox.holds_no_bad_text(self, edition: Edition, report: Report) -> Bool {
  sender.is_edition_of(edition, report) and report.has_slices(@slices(edition))
}

spec fn Inbox.holds_one_bad_text_at_most(self, edition: Edition, report: Report) -> Bool {
  sender.is_edition_of(edition, report) and report.bad_text_count(@slices(edition)) <= 1
}

// Whether it has a section for each threshold that `held` messages reach, and lists all the others.
spec fn Reading.accounts_for(self, edition: Edition, held: Int) -> Bool {
  @sections.size + @pending.size == edition.thresholds.size
    and (every rank, threshold in edition.thresholds {
      (rank < @sections.size) == (threshold <= held)
    })
    and every at, pending in @pending {
      pending.rank == @sections.size + at
        and pending.threshold == edition.thresholds[pending.rank]
        and pending.more_needed == pending.threshold - held
    }
}

// How many sections `read` gives, in the reading or with `Corrupt`.
spec fn Inbox.given(self, edition: Edition) -> Int {
  (@read(edition).sections.size) catch corrupt { corrupt.sections.size }
}

// Whether none of these messages is held, and every other below them is.
spec fn Inbox.are_lowest_missing(self, edition: Edition, indexes: [u8]) -> Bool {
  request.are_ascending(indexes, edition.message_count) and every index in indexes {
    not has_index(@slices(edition), index)
      and every lower in 0..index { indexes.has(lower) or has_index(@slices(edition), lower) }
  }
}

spec fn has_index(slices: [Slice], index: Int) -> Bool { slices.any(slice => slice.index == index) }
