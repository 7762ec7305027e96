import ./boards { HeadStart }
import ./fixtures {
  ada, ben, billing, change_person, cy, di, march, receipts, record, refunds, set_stage,
  small_board,
}
import ./mornings { Morning }
import ./planner
import ./slow_model { proposable_by_the_model, rank }
import ./tangled_boards { board_short_of_reviewers, board_with_reservations }

// Ada and Ben built Refunds, and Ada and Di know its part.
fn in_review() -> Board {
  var board = small_board()
  board.head_starts = [ada, di].map(person => HeadStart { person, part: billing, date: march(1) })
  record(edit board, march(1), [(ada, refunds)])
  record(edit board, march(2), [(ben, refunds)])
  set_stage(edit board, refunds, :review)
  board
}

fn reviewers(board: Board) -> List<Reviewer> {
  propose_reviews(board, march(3)).map(review => review.reviewer)
}

test "the reviewer knows the card's parts, but didn't build it" {
  expect reviewers(in_review()) == [:proposed(di)]
}

test "two reviews go to two people" {
  var board = in_review()
  set_stage(edit board, receipts, :review)
  board.cards[2].ticked_builders = [ada, ben]
  expect reviewers(board) == [:proposed(di), :proposed(cy)]
}

test "someone who's reserved is proposed until they build the card" {
  var board = in_review()
  board.cards[0].reserved_reviewer = cy
  expect reviewers(board) == [:proposed(cy)]
  record(edit board, march(3), [(cy, refunds)])
  expect reviewers(board) == [:proposed(di)]
}

test "when nobody can review, the reason is given" {
  var board = in_review()
  board.cards[0].ticked_builders = [cy]
  change_person(edit board, di, person => person.mark_away(march(3)))
  expect reviewers(board) == [:others_are_away]
  change_person(edit board, di, person => person.has_left = true)
  expect reviewers(board) == [:everyone_built_it]
}

test "a void reservation doesn't count as one of its person's reviews" {
  var board = in_review()
  board.cards[2] = Card { ..board.cards[2], stage: :review, ticked_builders: [ada, ben, di] }
  board.cards[2].reserved_reviewer = di
  expect reviewers(board) == [:proposed(di), :proposed(cy)]
}

test "a proposal uses up as few cards as the model does, with as many pairs on as urgent cards" {
  set_time_limit(120s)
  for seed in 0..3000 {
    board = board_short_of_reviewers(seed)
    found = rank(board, planner.propose(board, march(8)))
    rivals = proposable_by_the_model(board).map(plan => rank(board, plan))
    expect (seed, rivals.filter(it => it.0 == found.0 and it.1 == found.1).max()) == (seed, found)
  }
}

test "with reviewers at stake, no plan has more pairs, more urgent cards or fewer that are used up" {
  set_time_limit(120s)
  for seed in 0..3000 {
    board = board_with_reservations(seed)
    is_reserved = not Morning(board, march(8)).reserved.is_empty()
    plans = proposable_by_the_model(board)
    if not is_reserved and plans.all(plan => rank(board, plan).2 == 0) { continue }
    expect (seed, some(rank(board, planner.propose(board, march(8)))))
      == (seed, plans.map(plan => rank(board, plan)).max())
  }
}
