import ./boards { HeadStart }
import ./fixtures {
  ada, ben, billing, cy, filters, march, receipts, record, refunds, search, small_board,
}

test "a day counts for each of its card's parts, and halves with each half-life" {
  var board = small_board()
  board.settings.half_life = 10
  record(edit board, march(1), [(ada, receipts)])
  record(edit board, march(11), [(ada, refunds)])
  expect Knowledge(board, march(1)).tenths(ada, billing) == 10
  expect Knowledge(board, march(11)).tenths(ada, billing) == 15
  expect Knowledge(board, march(11)).tenths(ada, search) == 5
  expect Knowledge(board, march(31)).tenths(ada, billing) == 4
  expect Knowledge(board, march(31)).tenths(ben, billing) == 0
}

test "a day is shared between the sessions that someone worked in" {
  var board = small_board()
  record(edit board, march(1), [(ada, refunds), (ben, refunds)])
  record(edit board, march(1), [(ada, filters), (ben, refunds)])
  known = Knowledge(board, march(1))
  expect (known.tenths(ada, billing), known.tenths(ada, search)) == (5, 5)
  expect known.tenths(ben, billing) == 10
}

test "a head start fades until the part is no longer known" {
  var board = small_board()
  board.settings.half_life = 10
  board.head_starts.push(HeadStart { person: ada, part: billing, date: march(2) })
  expect Knowledge(board, march(1)).holders(billing).is_empty()
  expect Knowledge(board, march(12)).tenths(ada, billing) == 45
  expect Knowledge(board, march(18)).holders(billing) == [ada]  // She has just 3.0 days.
  expect Knowledge(board, march(19)).holders(billing).is_empty()
}

test "a part is lost only when all who know it leave" {
  var board = small_board()
  board.head_starts = [ada, ben].map(person => HeadStart { person, part: billing, date: march(1) })
  record(edit board, march(1), [(cy, refunds)])
  known = Knowledge(board, march(1))
  expect not known.is_lost_without(billing, [ada])
  expect known.is_lost_without(billing, [ada, ben])
  expect known.runner_up(billing, [ada, ben]) == cy
  expect not known.is_lost_without(search, [ada, ben])

  board.people[1].has_left = true
  expect Knowledge(board, march(1)).is_lost_without(billing, [ada])
}
