import ./fixtures { ada, ben, cy, di, filters, march, record, refunds, small_board }

test "a card's last pair is its latest before the date, in whatever order they were saved" {
  var board = small_board()
  record(edit board, march(5), [(ada, refunds), (cy, filters)])
  record(edit board, march(5), [(ben, refunds)])
  record(edit board, march(30), [(cy, refunds)])
  record(edit board, march(2), [(di, refunds)])
  expect board.last_pair(refunds, march(2)).is_empty()
  expect board.last_pair(refunds, march(4)) == [di]
  expect board.last_pair(refunds, march(5)) == [di]
  expect board.last_pair(refunds, march(8)) == [ben]
  expect board.last_pair(filters, march(8)) == [cy]
}

test "if a card's last pair is away, an earlier one counts, but only from the same day" {
  var board = small_board()
  record(edit board, march(4), [(di, refunds)])
  for person in [ada, ben, cy] { record(edit board, march(5), [(person, refunds)]) }
  for (at, expected) in [(2, ben), (1, ada), (0, cy)] {
    board.people[at].mark_away(march(8))
    expect board.last_pair(refunds, march(8)) == [expected]
  }
}

test "a weekend leads to Monday, unless someone works it" {
  var board = small_board()
  expect board.working_day(march(5)) == march(5)
  expect board.working_day(march(6)) == march(8)
  board.people[0].weekdays = [7]
  expect board.working_day(march(6)) == march(7)
  expect Board {}.working_day(march(6)) == march(6)
}
