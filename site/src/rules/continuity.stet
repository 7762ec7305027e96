// The rules about continuing cards, stated of the board itself. This file has only claims, and is
// kept apart from the code that it checks.
import time { Date }
import ./anchors { has_anchor }
import ./boards { Board }
import ./builders { has_built }
import ./cards { Card, CardId }
import ./mornings { Morning }
import ./moves { Move }
import ./people { Person, PersonId }
import ./plans { Plan }

// Whether they're available, and were in the last pair that built the card before this date.
spec fn could_stay(board: Board, date: Date, id: PersonId, card: CardId) -> Bool {
  (any person in board.people { person.id == id and person.is_available(date) })
    and board.was_in_last_pair(id, card, date)
}

spec fn someone_could_stay(board: Board, date: Date, card: CardId) -> Bool {
  any person in board.people { could_stay(board, date, person.id, card) }
}

spec fn someone_stays(board: Board, date: Date, plan: Plan, card: CardId) -> Bool {
  any seat in plan.seats {
    seat.card == card and could_stay(board, date, seat.person, card)
  }
}

spec fn keeps_every_card(board: Board, date: Date, plan: Plan) -> Bool {
  every card in board.cards {
    if card.is_in(:building) and someone_could_stay(board, date, card.id) {
      someone_stays(board, date, plan, card.id)
    }
  }
}

// A card is only let down for the sake of one that was built as recently: any rival plan that kept
// it would have to let down such a card.
pub proof fn a_card_yields_only_to_a_later_one(
  board: Board,
  date: Date,
  plan: Plan,
  rival: Plan,
  card: Card,
) {
  require Morning(board, date).allows(plan)
  require board.cards.has(card) and card.is_in(:building)
  require someone_stays(board, date, rival, card.id)
    and not someone_stays(board, date, plan, card.id)
  claim any other in board.cards {
    other.is_in(:building)
      and board.was_built_as_recently(other.id, card.id, date)
      and someone_stays(board, date, plan, other.id)
      and not someone_stays(board, date, rival, other.id)
  }

  morning = Morning(board, date)
  prove morning.building.has(card.id)
  prove every id in morning.building {
    has_anchor(plan, id, morning.familiar) == someone_stays(board, date, plan, id)
  }

  prove every id in morning.building {
    has_anchor(rival, id, morning.familiar) == someone_stays(board, date, rival, id)
  }

  prove not morning.anchors.is_staffed(card.id)
  prove board.last_build(card.id, date) is not none
  prove any seat in morning.anchors.seats {
    board.was_built_as_recently(seat.card, card.id, date)
      and not has_anchor(rival, seat.card, morning.familiar)
  }
}

// Every continuing card keeps one of its last pair whenever either is available, unless there's no
// way at all to do that.
pub proof fn every_card_is_kept_if_it_can_be(board: Board, date: Date, plan: Plan, rival: Plan) {
  require Morning(board, date).allows(plan)
  require keeps_every_card(board, date, rival)
  claim keeps_every_card(board, date, plan)

  prove every card in board.cards {
    if card.is_in(:building) and someone_could_stay(board, date, card.id) {
      someone_stays(board, date, plan, card.id)
    }
  } by {
    if not someone_stays(board, date, plan, card.id) {
      a_card_yields_only_to_a_later_one(board, date, plan, rival, card)
    }
  }
}

// The cards in the last pairs that were confirmed are always kept, whatever older cards want.
pub proof fn the_latest_cards_are_always_kept(board: Board, date: Date, plan: Plan, last: Int) {
  require Morning(board, date).allows(plan)
  require 0 <= last < board.sessions.size and board.sessions[last].day() < date.day_number()
  require every at in 0..board.sessions.size {
    board.sessions[at].day() >= date.day_number() or board.is_as_recent(last, at)
  }

  spec yesterday = board.sessions[last].as_merged
  claim every card in board.cards {
    every person in board.people {
      if card.is_in(:building)
          and person.is_available(date)
          and yesterday.is_on(person.id, card.id) {
        any seat in plan.seats {
          seat.card == card.id and yesterday.is_on(seat.person, card.id)
        }
      }
    }
  }

  prove every id: CardId {
    if board.has_someone_in(last, id, date) {
      board.is_last_build(last, id, date) and board.last_build(id, date) == last
    }
  }

  prove every card in board.cards {
    if card.is_in(:building)
        and yesterday.is_staffed(card.id)
        and someone_stays(board, date, yesterday, card.id) {
      someone_stays(board, date, plan, card.id)
    }
  } by {
    if not someone_stays(board, date, plan, card.id) {
      a_card_yields_only_to_a_later_one(board, date, plan, yesterday, card)

      // Any card that it could yield to was in those pairs too.
      prove every id: CardId {
        if board.was_built_as_recently(id, card.id, date) { board.last_build(id, date) == last }
      }
    }
  }
}

// No card goes without while one of its last pair is idle, or is somewhere that they aren't needed.
pub proof fn nobody_leaves_a_card_needlessly(
  board: Board,
  date: Date,
  plan: Plan,
  person: PersonId,
  card: Card,
) {
  require Morning(board, date).allows(plan)
  require board.cards.has(card) and card.is_in(:building)
  require Move.place(person, card.id).applied_to(plan) returns _  // Memory could run out.
  require could_stay(board, date, person, card.id) and not someone_stays(board, date, plan, card.id)
  claim any other in board.cards {
    other.is_in(:building) and plan.is_on(person, other.id) and every seat in plan.seats {
      if seat.card == other.id {
        could_stay(board, date, seat.person, other.id) == (seat.person == person)
      }
    }
  }

  // Moving them back keeps the card, so it has to let down the one that they came from.
  rival = Move.place(person, card.id).applied_to(plan)
  a_card_yields_only_to_a_later_one(board, date, plan, rival, card)
}

// Whether they built it on the last day that anyone did, however many times the team paired then.
spec fn built_on_its_last_day(board: Board, date: Date, id: PersonId, card: CardId) -> Bool {
  any session in board.sessions {
    session.day() < date.day_number()
      and session.as_merged.is_on(id, card)
      and every other in board.sessions {
        not (session.day() < other.day() < date.day_number() and other.as_merged.is_staffed(card))
      }
  }
}

// While anyone is in who built a card on its last day, one of those people is on it, or else is
// kept by another card in Building. This doesn't rely on which pair counts as the last.
pub proof fn nobody_from_the_last_day_is_overlooked(
  board: Board,
  date: Date,
  plan: Plan,
  person: Person,
  card: Card,
) {
  require Morning(board, date).allows(plan)
  require board.cards.has(card) and card.is_in(:building)
  require board.people.has(person) and person.is_available(date)
  require built_on_its_last_day(board, date, person.id, card.id)

  // Memory could run out.
  require every it in board.people { Move.place(it.id, card.id).applied_to(plan) returns _ }
  claim any seat in plan.seats {
    built_on_its_last_day(board, date, seat.person, card.id)
      and built_on_its_last_day(board, date, seat.person, seat.card)
      and any kept in board.cards { kept.id == seat.card and kept.is_in(:building) }
  }

  prove every id: PersonId {
    every other: CardId {
      if board.was_in_last_pair(id, other, date) { built_on_its_last_day(board, date, id, other) }
    }
  }

  prove board.last_build(card.id, date) is some(at) and board.has_someone_in(at, card.id, date)

  if board.people.first_where(it => could_stay(board, date, it.id, card.id)) is some(stayer)
      and not someone_stays(board, date, plan, card.id) {
    nobody_leaves_a_card_needlessly(board, date, plan, stayer.id, card)
  }
}

// A card that was put back in Ready may wait, but isn't taken up by strangers.
pub proof fn a_ready_card_goes_to_its_last_pair(board: Board, date: Date, plan: Plan, card: Card) {
  require Morning(board, date).allows(plan)
  require board.cards.has(card) and card.is_in(:ready) and plan.is_staffed(card.id)
  require someone_could_stay(board, date, card.id)
  claim someone_stays(board, date, plan, card.id)

  morning = Morning(board, date)
  prove morning.ready.has(card.id)
  prove any seat in morning.familiar { seat.card == card.id }

  // So the rule for a Ready card that's taken up applies.
  prove has_anchor(plan, card.id, morning.familiar)
}

pub spec fn has_a_builder(board: Board, plan: Plan, card: Card) -> Bool {
  any seat in plan.seats { seat.card == card.id and has_built(board, seat.person, card) }
}

// Whether the other card has been in no pairs since this one last was, today's included.
pub spec fn is_as_fresh(board: Board, card: CardId, other: CardId) -> Bool {
  every other_at in 0..board.sessions.size {
    not board.sessions[other_at].as_merged.is_staffed(other) or any at in 0..board.sessions.size {
      board.sessions[at].as_merged.is_staffed(card) and board.is_as_recent(at, other_at)
    }
  }
}

// A card in Building goes without a builder only if none can be spared. Any rival plan that keeps
// the rules and gives it one has to take the builders off a card that's at least as fresh. The
// rival may ignore reservations, so those never cost a card its builder.
pub spec fn spares_builders(board: Board, morning: Morning, plan: Plan) -> Bool {
  every card in board.cards {
    not card.is_in(:building) or has_a_builder(board, plan, card) or every rival: Plan {
      if morning.allows_but_for_reservations(rival) and has_a_builder(board, rival, card) {
        any other in board.cards {
          other.is_in(:building)
            and is_as_fresh(board, other.id, card.id)
            and has_a_builder(board, plan, other)
            and not has_a_builder(board, rival, other)
        }
      }
    }
  }
}
