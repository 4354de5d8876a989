import ./samples { damaged, holding, in_first, in_second, in_third, long_report, up_to }

// The messages that a request asks for, or none of them if there's no request.
fn asked(text: Text?) -> List<u8> {
  parsed = request.parse(text else return []) else panic("not a request")
  parsed.indexes
}

test "a request asks for the lowest missing messages, as many as the need and the extras" {
  sent = long_report()
  inbox = holding(sent, up_to(13, lost: [1, 4, 8, 13]).reversed())
  expect asked(inbox.request(sent.edition)) == [1, 4]
  expect asked(inbox.request(sent.edition, extra: 1)) == [1, 4, 8]
  expect asked(inbox.request(sent.edition, extra: each(2, 5, 1 << 56))) == [1, 4, 8, 13]
}

test "a request is for one rank, which has to exist" {
  sent = long_report()
  inbox = holding(sent, [2, 9, 11, 13])
  expect inbox.request(sent.edition, 0, each(0, 3)) is none
  expect asked(inbox.request(sent.edition, 1)) == [0, 1]
  expect inbox.request(sent.edition, each(-1, 3, Int.max_value())) fails :no_such_rank
  expect asked(Inbox().request(sent.edition, 0)) == [0, 1, 2]
}

test "a bad text adds one to the need once it shows, wherever it arrived" {
  bad = each(0..8)
  (column, need) = each((in_first, 5), (in_second, 5), (in_third, 4))
  sent = damaged(long_report(), bad, column)
  inbox = holding(sent, up_to(7))
  expect inbox.read(sent.edition).sections.size == 2
  expect asked(inbox.request(sent.edition)).size == need
}

test "two overruled texts still add just one" {
  sent = damaged(damaged(long_report(), 7, in_first), 8, in_first)
  inbox = holding(sent, up_to(8))
  expect inbox.read(sent.edition).sections.size == 2
  expect asked(inbox.request(sent.edition)) == [9, 10, 11, 12]
}

test "damage that only the fingerprint shows needs one more message" {
  sent = damaged(long_report(), 0, in_third)
  expect asked(holding(sent, up_to(11)).request(sent.edition)) == [12]
  expect holding(sent, up_to(12)).request(sent.edition) is none
}

test "a need for more messages than are missing asks for all of those" {
  sent = damaged(long_report(12), 0, in_first)
  expect asked(holding(sent, up_to(9)).request(sent.edition)) == [10, 11]
}
