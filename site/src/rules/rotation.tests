import ./fixtures { ada, ben, cy, filters, march, record, refunds, small_board }

test "days are counted once each, and a streak ends when someone leaves the card" {
  var board = small_board()
  record(edit board, march(4), [(ada, refunds), (ben, refunds)])
  record(edit board, march(5), [(ada, refunds), (cy, refunds), (ben, filters)])
  record(edit board, march(8), [(ada, refunds), (ben, refunds)])
  record(edit board, march(8), [(ada, refunds), (ben, refunds)])
  record(edit board, march(9), [(ben, refunds), (cy, refunds)])

  rotation = Rotation(board, march(8))
  expect rotation.days_together(ben, ada) == [march(4), march(8)]
  expect rotation.days_together(ben, cy).is_empty()
  expect [ada, ben, cy].map(person => rotation.streak(person, refunds)) == [3, 1, 0]
}
