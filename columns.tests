import random

fn spread_all(sections: [List<u8>], thresholds: [Threshold], messages: PointCount) -> List<Slice> {
  spread(Stream(sections.map(section => section[..])), thresholds, messages)
}

fn gathered(slices: [Slice], thresholds: [Threshold]) -> List<List<u8>> {
  gather(slices, thresholds, :most_spares).sections
}

test "the layout, worked by hand" {
  // The stream is 2 10 11, 4 20 21 22 23. Its columns are 2 10, 11 4 and 20 21 22, 23 0 0.
  slices = spread_all([[10, 11], [20, 21, 22, 23]], [2, 3], 3)
  expect slices[0].bytes == [2, 11, 20, 23]
  expect slices[1].bytes == [10, 4, 21, 0]

  // The first two columns are the lines 8x + 2 and 15x + 11.
  expect slices[2].bytes == [18, 21, 22, 0]
}

test "every choice of slices gives the sections that it has enough for" {
  var rng = random.new(1)
  sections = [5, 0, 1, 130, 23, 9].map(size => rng.bytes(size))
  thresholds: List<Threshold> = [1, 2, 3, 3, 5, 8]
  slices = spread_all(sections, thresholds, 8)
  for choice in 0..1 << 8 {
    arrived = slices.filter(slice => (choice >> Int(slice.index)) & 1 == 1)
    ready = thresholds.count(threshold => threshold <= arrived.size)
    expect gathered(arrived, thresholds[..ready]) == sections[..ready]
  }
}

test "any sections come back from just enough slices" (
  parts: List<(List<u8>, Threshold)>,
  seed: Int,
) {
  sections = parts.map(part => part.0)
  thresholds = parts.map(part => part.1).sorted()
  var slices = spread_all(sections, thresholds, max_points), rng = random.new(seed)
  rng.shuffle(edit slices)
  ready = rng.between(0, parts.size)
  needed = thresholds[..ready].max() else 0
  expect gathered(slices[..needed], thresholds[..ready]) == sections[..ready]
}

test "the columns are counted exactly" (parts: List<(List<u8>, Threshold)>) {
  stream = Stream(parts.map(part => part.0[..]))
  thresholds = parts.map(part => part.1).sorted()
  slices = spread(stream, thresholds, max_points)
  expect slices.all(slice => slice.bytes.size == count(stream.ends, thresholds))
}

test "no room is lost between sections" {
  // With their sizes, these take 12 bytes, and would take 16 if each were padded.
  expect spread_all([[1, 2], [3], [4, 5, 6, 7], [8]], [4, 4, 4, 4], 4)[0].bytes.size == 3
}

test "a size that runs past the last column is refused" {
  expect gathered([Slice { index: 0, bytes: [2, 7, 7] }], [1]) == [[7, 7]]
  expect gathered([Slice { index: 0, bytes: [3, 7, 7] }], [1]).is_empty()
  expect gathered([Slice { index: 0, bytes: [0x80] }], [1]).is_empty()
  expect gathered([Slice { index: 0, bytes: List.filled(20, u8(0xff)) }], [1]).is_empty()
  expect gathered([Slice { index: 0, bytes: List.filled(9, u8(0xff)) + [1] }], [1]).is_empty()
}

test "each check stops at the columns that it should, and gathering can carry on from there" {
  sections: List<List<u8>> = [[1, 2, 3], [4, 5, 6, 7, 8]]
  thresholds: List<Threshold> = [2, 3]
  good = spread_all(sections, thresholds, 5)

  // The fourth column is the second section's last, and has two spares.
  bad = each(0..5)
  var slices = copy good
  slices[bad].bytes[3] ^= 1

  (check, noticed) = each((Check.first_spare, 4), (Check.most_spares, 3), (Check.all_spares, 5))
  stopped = gather(slices, thresholds, check)
  expect stopped.sections == sections[..if bad < noticed { 1 } else { 2 }]
  expect stopped.columns_done == if bad < noticed { 3 } else { 4 }
  expect gather(good, thresholds, check, stopped).sections == sections
  expect (gather(slices, thresholds, :no_spares).sections == sections) == (bad >= 3)
}
