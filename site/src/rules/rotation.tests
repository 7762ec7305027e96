import ./fixtures { ada, ben, cy, filters, march, record, refunds, small_board }

test "days are counted once each, and a streak ends when someone leaves the card" {
  var board = small_board()
  record(edit board, march(4), [(ada, refunds), (ben, refunds)])
  record(edit board, march(5), [(ada, refunds), (cy, refunds), (ben, filters)])
  record(edit board, march(8), [(ada, refunds), (ben, refunds)])
  record(edit board, march(8), [(ada, refunds), (ben, refunds)])
  record(edit board, march(9), [(ben, refunds), (cy, refunds)])

  rotation = Rotation(board, march(8))
  expect rotation.days_together(ben, ada) == [march(4), march(8)]
  expect rotation.days_together(ben, cy).is_empty()
  expect [ada, ben, cy].map(person => rotation.streak(person, refunds)) == [3, 1, 0]
}

test "someone else's Saturday ends a streak only if they take over its card" {
  var board = small_board()
  record(edit board, march(5), [(ada, refunds), (ben, filters)])
  record(edit board, march(6), [(cy, filters)])
  rotation = Rotation(board, march(8))
  expect (rotation.streak(ada, refunds), rotation.streak(ben, filters)) == (1, 0)

  record(edit board, march(8), [(ada, filters)])
  expect Rotation(board, march(8)).streak(ada, refunds) == 0
}
