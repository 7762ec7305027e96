// The claims say which plans have to be refused, and the slow model shows that no others are.
import ./fixtures { march }
import ./slow_model { allowed_by_the_model, every_plan }
import ./tangled_boards { tangled_board }

test "just the plans that a slow model allows are allowed" {
  set_time_limit(120s)
  for seed in 0..2000 {
    board = tangled_board(seed)
    morning = Morning(board, march(8))
    allowed = every_plan(board.people).filter(plan => morning.allows(plan))
    expect (seed, allowed) == (seed, allowed_by_the_model(board))
  }
}
