import ./days
import ./fixtures {
  ada, ben, cy, di, filters, march, plan_of, receipts, record, refunds, small_board,
}

fn roles(board: Board, plan: Plan) -> List<Text> {
  describe(board, march(8), plan).flat_map(pairing => {
    pairing.members.map(member => "{member.person.name} {member.role.name}")
  })
}

test "someone stays on, returns to, joins or starts a card" {
  var board = small_board()
  record(edit board, march(4), [(ada, refunds), (ben, filters)])
  record(edit board, march(5), [(ben, refunds)])
  plan = plan_of([(di, receipts), (cy, filters), (ada, refunds), (ben, refunds)])
  expect roles(board, plan) == ["Ben stays", "Ada returns", "Cy joins", "Di starts"]
}

test "an afternoon's pairs are described as they followed from that morning's" {
  var board = small_board()
  afternoon = plan_of([(ada, refunds), (cy, refunds), (ben, receipts)])
  record(edit board, march(8), [(ada, refunds), (ben, refunds)])
  expect days.confirm(edit board, march(8), afternoon)
  expect roles(days.before_confirming(board, march(8)), afternoon)
    == ["Ada stays", "Cy joins", "Ben starts"]
}
