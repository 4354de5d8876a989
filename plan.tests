import ./erasure { max_points }

const label = Label { report: 1, revision: 0 }

fn ends_of(sizes: [Size]) -> List<Size> { List.filled_by(sizes.size, rank => sizes[..=rank].sum()) }

fn chosen(sizes: [Size], budget: Budget) -> List<Threshold> {
  Job { label, ends: ends_of(sizes), budget }.choose(List.filled(sizes.size, max_points))
}

test "short totals get through on a few messages, and the detail still survives a loss" {
  expect chosen([20, 900], Budget { messages: 10 }) == [2, 9]
}

test "sections of equal size get weaker with rank, and all have messages to spare" {
  expect chosen([60, 60, 60, 60], Budget { messages: 6 }) == [2, 2, 2, 3]
  expect chosen(List.filled(10, 60), Budget { messages: 12 }) == [3, 3, 5, 5, 6, 7, 7, 7, 8, 8]
}

test "a long urgent section isn't outranked by a short one" {
  expect chosen([500, 5], Budget { messages: 10 }) == [5, 5]
}

test "a report that fits in one message needs only one" {
  expect chosen([10, 30, 60], Budget { messages: each(1, 2, 9, 256) }) == [1, 1, 1]
}

test "a section's limit is met, at the others' expense" {
  job = Job { label, ends: [20, 920], budget: Budget { messages: 10 } }
  expect job.choose([1, max_points]) == [1, 10]
  expect job.choose([max_points, 7]) fails TooLarge { messages: 10, characters_needed: 178 }
}

test "the budget can be filled to its last byte" {
  // 160 characters hold 124 bytes, and this header takes 5.
  expect chosen([238], Budget { messages: 2 }) == [2]
  expect chosen([239], Budget { messages: 2 }) fails TooLarge {
    messages: 2,
    characters_needed: 162,
  }

  expect chosen([239], Budget { messages: 2, characters: 162 }) == [2]
}

test "a refusal says what would fit" {
  expect "{TooLarge { messages: 2, characters_needed: 161 }}"
    == "the report is over budget: it would take 2 messages of 161 characters"
}

test "any plan is ranked, within its limits and within its budget" (
  parts: List<(u8, Threshold)>,
  messages: PointCount,
  spare: u8,
) {
  if parts.is_empty() { return }
  ends = ends_of(parts.map(part => Size(part.0)))
  limits = parts.map(part => part.1)

  var budget = Budget { messages, characters: 0 }
  _ = Job { label, ends, budget }.choose(limits) catch too_large {
    budget.characters = too_large.characters_needed + spare
  }

  job = Job { label, ends, budget }
  thresholds = job.choose(limits)
  expect thresholds.is_sorted()
  expect job.message_size(thresholds) <= budget.characters
  for rank, threshold in thresholds { expect threshold <= min(limits[rank], messages) }
}
