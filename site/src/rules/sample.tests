import ./fixtures { march }
import ./knowledge { Knowledge }
import ./planner

test "on any day of the week, the sample has four pairs and two parts that one person holds" {
  today = march(each(1..=7))
  board = sample_board(today)
  date = board.working_day(today)
  known = Knowledge(board, date)
  held_alone = board.parts.filter(part => known.holders(part.id).size == 1)
  expect held_alone.map(part => part.name) == ["Payments", "Timetables"]
  plan = planner.propose(board, date)
  expect board.cards.count(card => plan.crew(card.id).size == 2) == 4
}
