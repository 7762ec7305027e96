import ./fixtures { ada, ben, cy, di, march, record, refunds, small_board }

test "yesterday is the latest session before the date, in whatever order they were saved" {
  var board = small_board()
  record(edit board, march(5), [(ada, refunds)])
  record(edit board, march(5), [(ben, refunds)])
  record(edit board, march(30), [(cy, refunds)])
  record(edit board, march(2), [(di, refunds)])
  expect board.session_before(march(2)) is none
  expect board.session_before(march(4))?.plan.crew(refunds) == [di]
  expect board.session_before(march(5))?.plan.crew(refunds) == [di]
  expect board.session_before(march(8))?.plan.crew(refunds) == [ben]
}

test "a weekend leads to Monday, unless someone works it" {
  var board = small_board()
  expect board.working_day(march(5)) == march(5)
  expect board.working_day(march(6)) == march(8)
  board.people[0].weekdays = [7]
  expect board.working_day(march(6)) == march(7)
  expect Board {}.working_day(march(6)) == march(6)
}
