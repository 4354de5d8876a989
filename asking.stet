// Works out which messages an inbox lacks for a section, and asks for them.

part of inbox

// After `all_held`, the remedy is to forget the edition and ask again.
pub type CannotAsk = no_such_rank | all_held | finished

CannotAsk is Shown {
  fn text(self) -> Text {
    match self {
      :no_such_rank => "the report has no section of that rank"
      :all_held => "every message is held, and they don't yield the section"
      :finished => "the edition is finished"
    }
  }
}

// Returns a text that asks the sender for the messages that a section needs, and for `extra` more
// against further losses. The section is the last unless a rank is given. Returns none if `read`
// already gives it.
pub fn Inbox.request(self, edition: Edition, rank: Int? = none, extra: Size = 0) -> Text?
    fails CannotAsk {
  claim never panics
  claim terminates

  spec section = rank else (edition.thresholds.size - 1)
  claim (fails :no_such_rank) == (edition.thresholds.get(section) is none)
  claim (fails :finished) == (@is_finished(edition) and edition.thresholds.get(section) is not none)
  claim if fails :all_held { @count(edition) == edition.message_count }

  // Whatever is held, there's no request just if `read` gives the section.
  claim if 0 <= section < edition.thresholds.size and not @is_finished(edition) {
    (succeeds and result is none) == (section < @given(edition))
  }

  // It names the edition exactly, and neither asks for a held message nor skips a missing one.
  claim if succeeds and result is some(text) {
    request.parse(text) is some(asked)
      and asked.edition == edition
      and @are_lowest_missing(edition, asked.indexes)
  }

  claim if succeeds and result is some(text) {
    armor.is_same_in_gsm(text.bytes) and (text.size <= 160 or edition.thresholds.size > 50)
  }

  // Without a bad text, it asks for just enough to reach the threshold, and the extras.
  spec held = @count(edition)
  claim every report: Report {
    if @holds_no_bad_text(edition, report)
        and not @is_finished(edition)
        and edition.thresholds.get(section) is some(threshold) {
      succeeds
        and if result is some(text) {
          held < threshold
            and request.parse(text) is some(asked)
            and held + asked.indexes.size == min(threshold + extra, edition.message_count)
        } else {
          held >= threshold
        }
    }
  }

  wanted = rank else (edition.thresholds.size - 1)
  if not (0 <= wanted < edition.thresholds.size) { fail :no_such_rank }
  if @finished.has(edition) { fail :finished }

  need = @need(edition, wanted)
  if need == 0 { return none }

  missing = @missing(edition)
  if missing.is_empty() { fail :all_held }
  request.write(Request(edition, missing[..min(need + extra, missing.size)]))
}

// Returns how many more messages a section needs.
fn Inbox.need(self, edition: Edition, rank: Size) -> Size {
  require rank < edition.thresholds.size

  claim (result == 0) == (rank < @given(edition))
  claim every report: Report {
    if @holds_no_bad_text(edition, report) {
      result == max(edition.thresholds[rank] - @count(edition), 0)
    }
  }

  (given, is_corrupt) = ((@read(edition).sections.size, false)) catch corrupt {
    (corrupt.sections.size, true)
  }

  if rank < given { return 0 }

  // `read` can succeed by leaving a bad text out, and that text is still counted as held.
  has_bad_text = is_corrupt or not repair.are_unanimous(edition, @slices(edition))
  shortfall = edition.thresholds[rank] - @count(edition)
  if has_bad_text { max(shortfall + 1, 1) } else { shortfall }
}

// Returns the indexes of the messages that aren't held, lowest first.
fn Inbox.missing(self, edition: Edition) -> List<u8> {
  claim result.size == edition.message_count - @count(edition)
  claim @are_lowest_missing(edition, result)

  slices = @slices(edition)
  var missing = List<u8>()
  for index in 0..edition.message_count {
    invariant missing.size + slices.count(slice => slice.index < index) == index
    invariant request.are_ascending(missing, index)
    invariant every lower in 0..index { missing.has(u8(lower)) != has_index(slices, lower) }

    if not slices.any(slice => slice.index == index) { missing.push(u8(index)) }
  }

  missing
}
