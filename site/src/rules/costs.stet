// What reservations cost on a day, so that the page can explain it. They aren't blamed for what
// would have happened anyway.
import time { Date }
import ./boards { Board }
import ./mornings { Morning }
import ./moves { Move }
import ./people { PersonId }
import ./planner
import ./plans { Plan, Seat }

// Each seat is someone who's reserved, on the card that they're kept off.
pub data Costs {
  // Everyone whom reservations leave with no card, with all that they're reserved for.
  cardless: List<Seat> = [],
  // Without these reservations, there would be more pairs.
  pairless: List<Seat> = [],
}

pub fn costs_of_reserving(board: Board, date: Date, morning: Morning, plan: Plan) -> Costs {
  if morning.reserved.is_empty() or not morning.allows(plan) { return Costs {} }

  idle = morning.reserved.filter(seat => has_nowhere_to_go(seat.person, morning, plan))

  // Proposing is slow, and isn't needed if nobody is idle and there couldn't be more pairs.
  if idle.is_empty() and count_pairs(plan) == morning.ceiling_on_pairs() { return Costs {} }

  unreserved = planner.propose(released(board), date)
  wanted = morning.reserved.filter(seat => unreserved.seats.has(seat))
  kept_out = idle.filter(seat => {
    wanted.has(seat)
      or morning.allows_but_for_reservations(
        Move.place(seat.person, seat.card).applied_to(copy plan)
      )
  })

  // The pair may have been lost to a change by hand, so this asks the planner too.
  costs_a_pair = count_pairs(unreserved) > count_pairs(plan)
    and count_pairs(unreserved) > count_pairs(planner.propose(board, date))
  Costs {
    cardless: idle.filter(seat => kept_out.any(it => it.person == seat.person)),
    pairless: if costs_a_pair { wanted } else { [] },
  }
}

fn has_nowhere_to_go(person: PersonId, morning: Morning, plan: Plan) -> Bool {
  plan.card_of(person) is none and not (morning.building + morning.ready).any(card => {
    morning.allows(Move.place(person, card).applied_to(copy plan))
  })
}

fn released(take board: Board) -> Board {
  for edit card in board.cards { card.reserved_reviewer = none }
  board
}

fn count_pairs(plan: Plan) -> Int { plan.seats.count(seat => plan.crew(seat.card).size == 2) / 2 }
