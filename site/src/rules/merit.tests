// Each test changes one thing about a pair, and works out by hand what that's worth.
import ./boards { HeadStart }
import ./fixtures {
  ada, ben, billing, change_person, cy, di, filters, march, plan_of, receipts, record, refunds,
  search, small_board,
}
import ./people { Hours }
import ./planner

fn knowing(holders: [(PersonId, PartId)]) -> Board {
  starts = holders.map(((person, part)) => HeadStart { person, part, date: march(8) })
  Board { ..small_board(), head_starts: starts }
}

fn points(board: Board, crew: [PersonId], card: CardId) -> Int {
  plan = plan_of(crew.map(person => (person, card)))
  Merit(board, march(8), board.people).rate(plan).points
}

test "the fewer who know a part, the more it's worth learning" {
  worth = [0, 1, 2, 3].map(count => {
    holders = [ada, ben, cy][..count].map(person => (person, billing))
    points(knowing(holders), [di], refunds)
  })

  expect worth == [200, 200, 60, 15]
}

test "the day's one pair spreads the part that one person knows, and not one that many do" {
  (rare, common, card) = each((billing, search, refunds), (search, billing, filters))
  var board = knowing([(ada, rare), (ada, common), (ben, common), (cy, common)])
  change_person(edit board, ben, person => person.mark_away(march(8)))

  plan = planner.propose(board, march(8))
  expect plan.is_on(ada, card) and plan.is_on(di, card)
}

test "knowing a card's parts counts once for a pair, and is shared among the parts" {
  board = knowing([ada, ben, cy].flat_map(person => [(person, billing), (person, search)]))
  expect points(board, [ada], refunds) == 400
  expect points(board, [ada], receipts) == 400
  expect points(board, [ada, ben], refunds) == 400 + 8 * 15
}

test "learning is worth double beside someone who can teach it" {
  board = knowing([(ada, billing)])
  expect points(board, [ben, cy], refunds) == 200 + 8 * 15
  expect points(board, [ada, cy], refunds) == 400 + 2 * 200 + 8 * 15
}

test "someone who's partway to knowing a part is worth more as a learner" {
  var board = small_board()
  board.settings.days_to_know = 2
  record(edit board, march(7), [(di, receipts)])
  expect points(board, [di], refunds) == 400 / 2 + 200 * 125 / 100
}

test "having built a card counts for it, and each day in a row counts against" {
  var board = small_board()
  for edit card in board.cards { card.parts = [] }
  board.cards[0].ticked_builders = [ben]
  record(edit board, march(3), [(cy, refunds)])
  record(edit board, march(4), [(ada, refunds)])
  record(edit board, march(5), [(ada, refunds)])
  expect [ada, ben, cy, di].map(person => points(board, [person], refunds))
    == [300 - 2 * 80, 300, 300, 0]
  expect points(board, [cy], filters) == 0
}

test "with its last pair away, a card goes to someone who built it before" {
  veteran = each(ben, cy, di)
  var board = small_board()
  for edit card in board.cards { card.parts = [] }
  board.cards.truncate(1)
  record(edit board, march(4), [(veteran, refunds)])
  record(edit board, march(5), [(ada, refunds)])
  change_person(edit board, ada, person => person.mark_away(march(8)))
  expect planner.propose(board, march(8)).is_on(veteran, refunds)
}

test "shared hours count for a pair, and days together count against it until they fade" {
  var board = small_board()
  for edit card in board.cards { card.parts = [] }
  change_person(edit board, di, person => person.hours = Hours { from: 13 * 60, to: 21 * 60 })
  record(edit board, march(3), [(ada, filters), (ben, filters)])
  expect [ben, cy, di].map(partner => points(board, [ada, partner], refunds))
    == [8 * 15 - 500 / 2, 8 * 15, 4 * 15]
}
