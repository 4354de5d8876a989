// Works out which messages an inbox lacks for a section, and asks for them.

part of inbox

// After `all_held`, the remedy is to forget the edition and ask again.
pub type CannotAsk = no_such_rank | all_held

CannotAsk is Shown {
  fn text(self) -> Text {
    match self {
      :no_such_rank => "the report has no section of that rank"
      :all_held => "every message is held, and they don't yield the section"
    }
  }
}

// Returns a text that asks the sender for the messages that a section needs, and for `extra` more
// against further losses. The section is the last unless a rank is given. Returns none if `read`
// already gives it.
pub fn Inbox.request(self, edition: Edition, rank: Int? = none, extra: Size = 0) -> Text?
    fails CannotAsk {
  wanted = rank else (edition.thresholds.size - 1)
  if not (0 <= wanted < edition.thresholds.size) { fail :no_such_rank }

  need = @need(edition, wanted)
  if need == 0 { return none }

  missing = @missing(edition)
  if missing.is_empty() { fail :all_held }
  request.write(Request(edition, missing[..min(need + extra, missing.size)]))
}

// Returns how many more messages a section needs.
fn Inbox.need(self, edition: Edition, rank: Size) -> Size {
  require rank < edition.thresholds.size

  (given, is_corrupt) = ((@read(edition).sections.size, false)) catch corrupt {
    (corrupt.sections.size, true)
  }

  if rank < given { return 0 }

  // `read` can succeed by leaving a bad text out, and that text is still counted as held.
  has_bad_text = is_corrupt or not repair.are_unanimous(edition, @slices(edition))
  shortfall = edition.thresholds[rank] - @count(edition)
  if has_bad_text { max(shortfall + 1, 1) } else { shortfall }
}

// Returns the indexes of the messages that aren't held, lowest first.
fn Inbox.missing(self, edition: Edition) -> List<u8> {
  slices = @slices(edition)
  List
    .filled_by(edition.message_count, index => u8(index))
    .filter(index => not slices.any(slice => slice.index == index))
}
