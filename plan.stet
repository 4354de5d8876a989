// Chooses each section's threshold. A lower one is safer, and makes every message longer.
//
// It starts with the highest thresholds that are allowed, and spends the room that's left over:
//   1. Half goes to the whole report, so that even the detail can survive some losses.
//   2. Each section, most urgent first, may have half of what's left.
//   3. Each section, most urgent first, may have all that's left.

import ./armor
import ./columns { Threshold }
import ./erasure { PointCount }
import ./message { Label, are_ranked, max_sections }

// The most that a report may cost: how many messages, and how many characters in each.
pub data Budget { messages: PointCount, characters: Size = 160 }

// The report would fit in this many messages if each could have `characters_needed` characters.
// But if it has more sections than a header can count, no number would do, and that's the largest
// Int.
pub data TooLarge { messages: PointCount, characters_needed: Int }

TooLarge is Shown {
  fn text(self) -> Text {
    count = @messages.with_noun("message", "messages")
    "the report is over budget: it would take {count} of {@characters_needed} characters"
  }
}

// What decides a message's size, apart from the thresholds. `ends` is from the report's Stream.
pub data Job { label: Label, ends: [Size], budget: Budget, prefix_size: Size = 0 }

pub spec fn Job.is_plan(self, thresholds: [Threshold]) -> Bool {
  thresholds.size == @ends.size and are_ranked(thresholds, @budget.messages)
}

pub spec fn none_above(thresholds: [Threshold], limits: [Threshold]) -> Bool {
  thresholds.size == limits.size and every rank, limit in limits { thresholds[rank] <= limit }
}

// Returns the characters in each message, with any keyword and its space.
pub fn Job.message_size(self, thresholds: [Threshold]) -> Int {
  proved require @is_plan(thresholds)

  header_size = message.header_size(@label, @budget.messages, thresholds)
  @prefix_size + armor.text_size(header_size + columns.count(@ends, thresholds))
}

// Returns a threshold for each section, which is no higher than its limit.
pub fn Job.choose(self, limits: [Threshold]) -> List<Threshold> fails TooLarge {
  require limits.size == @ends.size, 1 <= limits.size <= max_sections

  claim if succeeds {
    @is_plan(result) and @message_size(result) <= @budget.characters
  }

  claim if succeeds { none_above(result, limits) }
  claim fails == (@message_size(highest_allowed(limits, @budget.messages)) > @budget.characters)
  claim if fails TooLarge { characters_needed: needed, .. } {
    needed == @message_size(highest_allowed(limits, @budget.messages))
  }

  var thresholds = highest_allowed(limits, @budget.messages)
  characters_needed = @message_size(thresholds)
  if characters_needed > @budget.characters {
    fail TooLarge { messages: @budget.messages, characters_needed }
  }

  @strengthen(edit thresholds, limits.size - 1, @halfway_size(thresholds))
  for rank in 0..limits.size {
    @strengthen(edit thresholds, rank, @halfway_size(thresholds))
  }

  for rank in 0..limits.size { @strengthen(edit thresholds, rank, @budget.characters) }
  thresholds
}

// A section's limit also holds for all the more urgent ones.
internal fn highest_allowed(limits: [Threshold], message_count: PointCount) -> List<Threshold> {
  require 1 <= limits.size <= max_sections

  claim are_ranked(result, message_count) and none_above(result, limits)

  // None of them could be higher.
  claim every rank, threshold in result {
    threshold == min(limits[rank], result.get(rank + 1) else message_count)
  }

  var thresholds = copy limits, lowest = message_count
  for rank in reverse 0..limits.size {
    invariant lowest == (thresholds.get(rank) else message_count)

    lowest = min(lowest, limits[rank])
    thresholds[rank] = lowest
  }

  thresholds
}

// The size that a message would have once half of its spare room was spent.
fn Job.halfway_size(self, thresholds: [Threshold]) -> Int {
  proved require @is_plan(thresholds)

  (@message_size(thresholds) + @budget.characters) / 2
}

// Lowers one section's threshold, within messages of `max_size` characters. The search may miss the
// lowest that fits, since the header can shrink when a threshold comes down to meet another.
fn Job.strengthen(self, edit thresholds: List<Threshold>, rank: Size, max_size: Int) {
  require rank < thresholds.size
  proved require @is_plan(thresholds)

  claim @is_plan(thresholds) and none_above(thresholds, old thresholds)
  claim @message_size(thresholds) <= max(max_size, @message_size(old thresholds))

  var too_low = 0
  while too_low + 1 < thresholds[rank] {
    decreases thresholds[rank] - too_low

    middle = (too_low + thresholds[rank]) / 2
    candidate = lowered(thresholds, rank, middle)
    if @message_size(candidate) <= max_size { thresholds = candidate } else { too_low = middle }
  }
}

// The more urgent sections come down too, so that none of them needs more than this one.
fn lowered(thresholds: [Threshold], rank: Size, limit: Threshold) -> List<Threshold> {
  List.filled_by(thresholds.size, at => if at <= rank {
    min(thresholds[at], limit)
  } else {
    thresholds[at]
  })
}
