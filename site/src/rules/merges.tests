import ./cards { Stage }
import ./fixtures { ada, ben, billing, cy, di, filters, receipts, refunds, search, small_board }
import ./people { PersonId }

test "the picked card gains the parts and ticks that it lacked, and the other leaves the board" {
  var board = small_board()
  board.cards[1].other_builders = [ada]
  board.cards[2].other_builders = [ben, ada]
  var expected = copy board
  expected.cards[1].parts = [search, billing]
  expected.cards[1].other_builders = [ada, ben]
  expected.cards[2].is_removed = true

  Merge { gone: receipts, kept: filters }.apply(edit board)
  expect board == expected
}

test "a reservation is taken over only by a card that has none, not even a void one" {
  var board = small_board()
  board.people[0].has_left = true
  (own, others, expected) = each<(PersonId?, PersonId?, PersonId)>(
    (none, di, di),
    (none, ada, ada),
    (cy, di, cy),
    (cy, none, cy),
    (ada, di, ada),
  )
  (board.cards[0].asked_reviewer, board.cards[2].asked_reviewer) = (own, others)
  Merge { gone: receipts, kept: refunds }.apply(edit board)
  expect board.cards[0].asked_reviewer == expected
}

test "a merge is offered and made just when both cards are in Ready, Building or Review" {
  var board = small_board()
  at = each(0, 2)
  (board.cards[at].stage, board.cards[at].is_removed) = (each(Stage.all), each(false, true))
  before = copy board
  merge = Merge { gone: receipts, kept: refunds }
  is_possible = board.cards[at].stage != :done and not board.cards[at].is_removed
  expect merge_targets(board, receipts).any(card => card.id == refunds) == is_possible
  if is_possible {
    merge.apply(edit board)
    expect board.cards[2].is_removed and board.cards[0].stage == before.cards[0].stage
  } else {
    expect merge.apply(edit board) fails CardHasGone {}
    expect board == before
  }
}

test "a card isn't merged with itself, or with one that Undo has taken away" {
  var board = small_board()
  (gone, kept) = each((refunds, refunds), (refunds, CardId(9)), (CardId(9), refunds))
  expect Merge { gone, kept }.apply(edit board) fails CardHasGone {}
  expect board == small_board()
}
