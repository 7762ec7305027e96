import ./fixtures { ada, ben, cy, march, plan_of, receipts, record, refunds, small_board }

test "confirming starts a Ready card, and taking it back undoes that" {
  var board = small_board()
  expect confirm(edit board, march(1), plan_of([(ada, receipts), (ben, refunds)]))
  expect board.cards.all(card => card.stage == :building)
  take_back(edit board, march(1))
  expect board == small_board()
}

test "pairs that break a rule aren't recorded" {
  var board = small_board()
  record(edit board, march(1), [(ada, refunds)])
  expect not confirm(edit board, march(2), plan_of([(cy, refunds)]))
}

test "a later session closes a day, unless a wrong clock put it in the future" {
  var board = small_board()
  record(edit board, march(3), [(ada, refunds)])
  expect is_closed(board, march(2), march(3))
  expect not is_closed(board, march(3), march(3))
  expect not is_closed(board, march(2), march(2))
}
