import json
import ./cards { Stage }
import ./days
import ./files
import ./fixtures {
  ada, after_monday, ben, billing, cy, di, filters, march, plan_of, receipts, record, refunds,
  search, small_board,
}
import ./knowledge { Knowledge }
import ./mornings { Morning }
import ./pairings
import ./people { PersonId }
import ./planner
import ./reviews { possible_reviewers }
import ./rotation { Rotation }
import ./slow_model {
  allowed_by_the_model, as_one_card, count_pairs, every_plan, proposable_by_the_model,
}
import ./tangled_boards { board_with_reservations, card_ids }

test "the picked card gains the parts and ticks that it lacked, and the other leaves the board" {
  var board = small_board()
  board.cards[1].ticked_builders = [ada]
  board.cards[2].ticked_builders = [ben, ada]
  var expected = copy board
  expected.cards[1].parts = [search, billing]
  expected.cards[1].ticked_builders = [ada, ben]
  expected.cards[2].is_removed = true

  Merge { gone: receipts, kept: filters }.apply(edit board)
  expect board == expected
}

test "a reservation is taken over only by a card that has none, not even a void one" {
  var board = small_board()
  board.people[0].has_left = true
  (own, others, expected) = each<(PersonId?, PersonId?, PersonId)>(
    (none, di, di),
    (none, ada, ada),
    (cy, di, cy),
    (cy, none, cy),
    (ada, di, ada),
  )
  (board.cards[0].reserved_reviewer, board.cards[2].reserved_reviewer) = (own, others)
  Merge { gone: receipts, kept: refunds }.apply(edit board)
  expect board.cards[0].reserved_reviewer == expected
}

test "a merge is offered and made just when both cards are in Ready, Building or Review" {
  var board = small_board()
  at = each(0, 2)
  (board.cards[at].stage, board.cards[at].is_removed) = (each(Stage.all), each(false, true))
  before = copy board
  merge = Merge { gone: receipts, kept: refunds }
  is_possible = board.cards[at].stage != :done and not board.cards[at].is_removed
  expect merge_targets(board, receipts).any(card => card.id == refunds) == is_possible
  if is_possible {
    merge.apply(edit board)
    expect board.cards[2].is_removed and board.cards[0].stage == before.cards[0].stage
  } else {
    expect merge.apply(edit board) fails ChangeRefusal.cards_not_mergeable
    expect board == before
  }
}

test "a card isn't merged with itself, or with one that Undo has taken away" {
  var board = small_board()
  (gone, kept) = each((refunds, refunds), (refunds, CardId(9)), (CardId(9), refunds))
  expect Merge { gone, kept }.apply(edit board) fails ChangeRefusal.cards_not_mergeable
  expect board == small_board()
}

test "whoever built either card can't review it, however many merges follow" {
  var board = after_monday()
  Merge { gone: refunds, kept: receipts }.apply(edit board)
  expect possible_reviewers(board, board.cards[2]) == [cy, di]
  Merge { gone: receipts, kept: filters }.apply(edit board)
  expect possible_reviewers(board, board.cards[1]).is_empty()
  expect board.last_session_on(march(1))?.as_confirmed()
    == after_monday().last_session_on(march(1))?.as_confirmed()
}

test "a merged card keeps one of the pair that built either card last" {
  var board = small_board()
  record(edit board, march(1), [(ada, refunds), (ben, refunds)])
  record(edit board, march(2), [(cy, filters), (di, filters)])
  (gone, kept) = each((refunds, filters), (filters, refunds), (filters, receipts))
  Merge { gone, kept }.apply(edit board)
  expect board.last_pair(kept, march(3)) == [cy, di]

  morning = Morning(board, march(3))
  expect not morning.allows(plan_of([(ben, kept)]))
  expect morning.allows(
    plan_of([(di, kept)] + if kept == receipts { [(ada, refunds)] } else { [] })
  )
}

test "two pairs that built the cards side by side both count as last, but not as partners" {
  var board = after_monday()
  Merge { gone: filters, kept: refunds }.apply(edit board)
  expect board.last_pair(refunds, march(2)) == [ada, ben, cy, di]
  rotation = Rotation(board, march(2))
  expect rotation.days_together(cy, di) == [march(1)] and rotation.days_together(ada, cy).is_empty()
}

test "days on the card that went count for its own parts, and the other's for the parts of both" {
  var board = after_monday()
  Merge { gone: filters, kept: refunds }.apply(edit board)
  known = Knowledge(board, march(1))
  expect (known.tenths(cy, billing), known.tenths(cy, search)) == (0, 10)
  expect (known.tenths(ada, billing), known.tenths(ada, search)) == (10, 10)
}

test "taking back pairs from before a merge forgets that they built the merged card" {
  var board = after_monday()
  Merge { gone: refunds, kept: receipts }.apply(edit board)
  days.take_back(edit board, march(1), after_monday().sessions[0].as_confirmed())
  expect possible_reviewers(board, board.cards[2]) == [ada, ben, cy, di]
}

fn roles_on_tuesday(board: Board) -> List<(Text, PersonId, pairings.Role)> {
  plan = board.last_session_on(march(2))?.as_confirmed() else panic("Tuesday is confirmed")
  pairs = pairings.describe(days.before_confirming(board, march(2)), march(2), plan)
  pairs.flat_map(pair => pair.members.map(it => (pair.card.title, it.person.id, it.role)))
}

test "an earlier day still shows who stayed on the card that went, and who joined it" {
  var board = fixtures.after_swapping()
  before = roles_on_tuesday(board)
  Merge { gone: refunds, kept: each(filters, receipts) }.apply(edit board)
  expect roles_on_tuesday(board) == before
}

test "a file is refused if it had someone in two pairs before a merge" {
  var board = after_monday()
  Merge { gone: refunds, kept: receipts }.apply(edit board)
  text = json.encode(board).replace(`{"person":2,"card":1}`, `{"person":3,"card":1}`)
  expect files.read_file(text) fails files.Refusal.in_two_pairs
}

test "after a merge, the rules and the proposal are the model's for one card with both pasts" {
  set_time_limit(120s)
  for seed in 0..1000 {
    var board = board_with_reservations(seed)
    gone = card_ids[seed / 2 % 4]
    kept = merge_targets(board, gone).get(seed / 8 % 2)?.id else continue
    model = as_one_card(board, Merge { gone, kept })
    Merge { gone, kept }.apply(edit board)

    morning = Morning(board, march(8))
    allowed = every_plan(board.people).filter(plan => morning.allows(plan))
    expect (seed, allowed) == (seed, allowed_by_the_model(model))
    expect (seed, some(count_pairs(planner.propose(board, march(8)))))
      == (seed, proposable_by_the_model(model).map(count_pairs).max())
  }
}
