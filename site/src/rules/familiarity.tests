import random
import ./fixtures { march }
import ./people { PersonId }
import ./planner
import ./slow_model { is_built_by_one_of, proposable_by_the_model }
import ./tangled_boards { tangled_board }

test "a proposal gives builders to the same cards as the model does" {
  set_time_limit(120s)
  for seed in 0..3000 {
    var board = tangled_board(seed), rng = random.new(u16(seed + 1))
    for edit card in board.cards {
      if rng.below(3) == 0 { card.ticked_builders = [PersonId(rng.below(4))] }
    }

    served = [planner.propose(board, march(8)), proposable_by_the_model(board)[0]].map(plan => {
      board.cards.filter(card => card.is_in(:building) and is_built_by_one_of(board, card, plan))
    })

    expect (seed, served[0]) == (seed, served[1])
  }
}
