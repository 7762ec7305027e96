import ./fixtures {
  ada, ben, change_person, cy, di, filters, march, plan_of, receipts, record, refunds, set_stage,
  small_board,
}
import ./people { Hours }
import ./slow_model { allowed_by_the_model, count_pairs }
import ./tangled_boards { tangled_board }

// Ada and Ben built Refunds on Friday.
fn after_friday() -> Board {
  var board = small_board()
  record(edit board, march(5), [(ada, refunds), (ben, refunds)])
  board
}

fn monday_allows(board: Board, seats: [(PersonId, CardId)]) -> Bool {
  Morning(board, march(8)).allows(plan_of(seats))
}

test "a continuing card needs one of its last pair, even after a weekend" {
  board = after_friday()
  expect monday_allows(board, [(ben, refunds), (cy, refunds)])
  expect not monday_allows(board, [(cy, refunds), (di, refunds)])
  expect not monday_allows(board, [(ada, filters), (ben, filters)])
}

test "if one of the pair is away the other stays, and if both are anyone may take over" {
  var board = after_friday()
  change_person(edit board, ada, person => person.mark_away(march(8)))
  expect Morning(board, march(8)).anchors == plan_of([(ben, refunds)])
  expect not monday_allows(board, [(ada, refunds)])
  change_person(edit board, ben, person => person.mark_away(march(8)))
  expect monday_allows(board, [(cy, refunds), (di, refunds)])
}

test "a card in review frees its pair, and can't be built" {
  var board = after_friday()
  set_stage(edit board, refunds, :review)
  expect monday_allows(board, [(ada, filters), (ben, receipts)])
  expect not monday_allows(board, [(ada, refunds)])
}

test "a card that's put back in Ready may wait, but can't go to strangers" {
  var board = after_friday()
  set_stage(edit board, refunds, :ready)
  expect monday_allows(board, [(ada, filters)])
  expect not monday_allows(board, [(cy, refunds)])
}

test "a pair is at most two people, who share enough hours" {
  var board = after_friday()
  expect not monday_allows(board, [(ada, refunds), (ben, refunds), (cy, refunds)])
  change_person(edit board, cy, person => person.hours = Hours { from: 14 * 60, to: 22 * 60 })
  expect monday_allows(board, [(ada, refunds), (cy, refunds)])
  change_person(edit board, cy, person => person.hours = Hours { from: 14 * 60 + 1, to: 22 * 60 })
  expect not monday_allows(board, [(ada, refunds), (cy, refunds)])
}

test "someone working alone on Saturday doesn't free Friday's other pairs" {
  var board = after_friday()
  record(edit board, march(6), [(cy, filters)])
  expect monday_allows(board, [(ben, refunds), (cy, filters)])
  expect not monday_allows(board, [(ada, filters), (cy, filters), (di, refunds)])
  expect not monday_allows(board, [(ben, refunds), (di, filters)])

  set_stage(edit board, refunds, :ready)
  expect monday_allows(board, [(cy, filters)])
  expect not monday_allows(board, [(cy, filters), (di, refunds)])
}

// Ada and Ben moved on to Receipts at midday, and now Refunds has come back from review.
fn after_two_cards() -> Board {
  var board = after_friday()
  record(edit board, march(5), [(ada, receipts), (ben, receipts)])
  set_stage(edit board, receipts, :building)
  board
}

test "a pair that built two continuing cards has to keep both" {
  board = after_two_cards()
  expect monday_allows(board, [(ada, refunds), (ben, receipts)])
  expect monday_allows(board, [(ben, refunds), (ada, receipts)])
  expect not monday_allows(board, [(ada, receipts), (ben, receipts), (cy, refunds)])
  expect not monday_allows(board, [(ada, receipts), (ben, filters)])
}

test "if only one of them is in, they keep the later card, and anyone may take the other" {
  var board = after_two_cards()
  change_person(edit board, ben, person => person.mark_away(march(8)))
  expect monday_allows(board, [(ada, receipts), (cy, refunds)])
  expect not monday_allows(board, [(ada, refunds), (cy, receipts)])
}

test "nobody may stay on one card if that leaves another without, when their partner could" {
  var board = small_board()
  set_stage(edit board, receipts, :building)
  record(edit board, march(5), [(ada, refunds), (ben, refunds)])
  record(edit board, march(5), [(ada, receipts), (cy, receipts), (ben, filters), (di, filters)])
  expect not monday_allows(board, [(ada, receipts), (di, receipts), (ben, filters), (cy, filters)])
  expect monday_allows(board, [(ada, refunds), (cy, receipts), (ben, filters), (di, filters)])
}

test "someone who's reserved can't build the card, though they can build another" {
  var board = after_friday()
  set_stage(edit board, refunds, each(:ready, :building))
  board.cards[0].reserved_reviewer = di
  expect not monday_allows(board, [(ada, refunds), (di, refunds)])
  expect monday_allows(board, [(ada, refunds), (cy, refunds), (di, filters)])
}

test "a reservation binds nothing while its person counts as a builder" {
  var board = after_friday()
  board.cards[0].ticked_builders = [di]
  board.cards[0].reserved_reviewer = each(ada, di)
  expect monday_allows(board, [(ada, refunds), (di, refunds)])
}

test "no plan that the slow model allows has more pairs than the ceiling" {
  set_time_limit(120s)
  for seed in 0..1000 {
    board = tangled_board(seed)
    ceiling = Morning(board, march(8)).ceiling_on_pairs()
    expect (seed, allowed_by_the_model(board).filter(it => count_pairs(it) > ceiling)) == (seed, [])
  }
}
