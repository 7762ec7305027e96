import ./builders { has_built }
import ./fixtures { ada, ben, cy, march, plan_of, receipts, record, refunds, small_board }

test "confirming starts a Ready card, and taking it back undoes that" {
  var board = small_board()
  plan = plan_of([(ada, receipts), (ben, refunds)])
  expect confirm(edit board, march(1), plan)
  expect board.cards.all(card => card.stage == :building)
  take_back(edit board, march(1), plan)
  expect board == small_board()
}

test "only a day's last pairs are taken back, with only the cards that they started" {
  var board = small_board()
  (morning, afternoon) = (plan_of([(ada, receipts)]), plan_of([(ada, receipts), (ben, refunds)]))
  expect confirm(edit board, march(1), morning)
  at_midday = copy board
  expect confirm(edit board, march(1), afternoon)
  take_back(edit board, march(1), morning)
  expect board.sessions.size == 2
  take_back(edit board, march(1), afternoon)
  expect board == at_midday
}

test "a card that has moved on stays where it is when its pairs are taken back" {
  var board = small_board()
  plan = plan_of([(ada, receipts)])
  expect confirm(edit board, march(1), plan)
  fixtures.set_stage(edit board, receipts, :review)
  take_back(edit board, march(1), plan)
  expect board.card(receipts)?.stage == :review
}

test "pairs that break a rule aren't recorded" {
  var board = small_board()
  record(edit board, march(1), [(ada, refunds)])
  expect not confirm(edit board, march(2), plan_of([(cy, refunds)]))
}

test "a later session closes a day, unless a wrong clock put it in the future" {
  var board = small_board()
  record(edit board, march(3), [(ada, refunds)])
  expect is_closed(board, march(2), march(3))
  expect not is_closed(board, march(3), march(3))
  expect not is_closed(board, march(2), march(2))
}

test "a forecast saves each card's last reviewer, day after day" {
  board = forecast(fixtures.one_reviewer_each(), march(3), march(10))
  expect board.sessions.size == 7
  expect not has_built(board, fixtures.di, board.cards[0])
    and not has_built(board, ada, board.cards[1])
}

test "a card that's back from Review keeps whom the team ticked, but not those who joined it later" {
  var board = fixtures.after_monday()
  builders.BuildersAnswer(board, refunds, Map()).apply(edit board)
  record(edit board, march(2), [(ada, refunds), (cy, refunds)])
  for session in board.sessions.reversed() {
    take_back(edit board, session.date, session.as_confirmed())
  }

  expect board.sessions.is_empty()
  expect board.cards.map(card => card.ticked_builders) == [[ada, ben], [], []]
}
