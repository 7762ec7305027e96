import ./fixtures { march }
import ./mornings { Morning }
import ./planner
import ./slow_model {
  allowed_by_the_model, every_plan, is_built_by_one_of, proposable_by_the_model,
}
import ./tangled_boards { board_with_reservations }

test "with reservations too, just the plans that the model allows are allowed" {
  set_time_limit(120s)
  for seed in 0..1000 {
    board = board_with_reservations(seed)
    morning = Morning(board, march(8))
    allowed = every_plan(board.people).filter(plan => morning.allows(plan))
    expect (seed, allowed) == (seed, allowed_by_the_model(board))
  }
}

test "releasing every reservation gives builders to no other cards" {
  set_time_limit(120s)
  for seed in 0..2000 {
    board = board_with_reservations(seed)
    var released = copy board
    for edit card in released.cards { card.reserved_reviewer = none }
    served = [planner.propose(board, march(8)), proposable_by_the_model(released)[0]].map(plan => {
      board.cards.filter(card => card.is_in(:building) and is_built_by_one_of(board, card, plan))
    })

    expect (seed, served[0]) == (seed, served[1])
  }
}
