// Familiarity comes before pairing. So a proposal keeps more than the rules of the day ask for,
// though a change by hand doesn't have to.
import time { Date }
import ./anchors { choose_anchors, has_anchor, is_only_anchors }
import ./boards { Board }
import ./builders { has_built }
import ./cards { Card, CardId }
import ./continuity { has_a_builder, is_as_fresh, spares_builders }
import ./mornings { Morning }
import ./people { Person }
import ./plans { Plan, Seat }

// The morning as the planner sees it. A card in Building that can't keep one of its last pair may
// be anchored by anyone who has built it, and has to be if someone can be spared.
pub fn strict_morning(board: Board, date: Date) -> Morning {
  require board.has_distinct_ids()
  claim result.allows(result.anchors)
  claim every plan: Plan {
    if result.allows(plan) {
      Morning(board, date).allows(plan) and spares_builders(board, Morning(board, date), plan)
    }
  }

  var strict = Morning(board, date)
  spec morning = strict
  others =
    board.cards.filter(card => card.is_in(:building) and not strict.anchors.is_staffed(card.id))
  strict.familiar.append(builders_seats(board, others, strict.present))
  strict.anchors = more_anchors(board, strict.anchors, others, strict.familiar)

  prove every seat: Seat {
    if morning.anchors.is_staffed(seat.card) or morning.ready.has(seat.card) {
      strict.familiar.has(seat) == morning.familiar.has(seat)
    }
  }

  prove every seat in strict.familiar { morning.is_present(seat.person) }
  prove every seat in strict.anchors.seats { morning.building.has(seat.card) }
  prove are_builders(board, strict.familiar)

  // Every anchor has built their card, so no reservation can stand in their way.
  prove every seat in strict.reserved { not strict.familiar.has(seat) }
  prove strict.keeps_reservations(strict.anchors)
  prove strict.allows(strict.anchors)
  prove every plan: Plan {
    if strict.keeps_continuity(plan) { morning.keeps_continuity(plan) }
  }

  prove offers_every_builder(board, morning, strict)
  prove every plan: Plan {
    if strict.allows(plan) { spares_builders(board, morning, plan) }
  } by {
    if strict.allows(plan) { anchors_are_builders(board, morning, strict, plan) }
  }

  strict
}

spec fn are_builders(board: Board, seats: [Seat]) -> Bool {
  every seat in seats {
    every card in board.cards {
      if card.id == seat.card { has_built(board, seat.person, card) }
    }
  }
}

spec fn are_in_building(board: Board, plan: Plan) -> Bool {
  every seat in plan.seats {
    any card in board.cards { card.id == seat.card and card.is_in(:building) }
  }
}

spec fn offers_every_builder(board: Board, morning: Morning, strict: Morning) -> Bool {
  every card in board.cards {
    if card.is_in(:building) and not morning.anchors.is_staffed(card.id) {
      yields_only_to_fresher_cards(board, morning.anchors, strict.anchors, strict.familiar, card.id)
        and every person in morning.present {
          not has_built(board, person.id, card)
            or strict.familiar.has(Seat { person: person.id, card: card.id })
        }
    }
  }
}

// What holds of the anchors holds of the builders, since every anchor has built their card, and any
// builder may anchor one of the other cards.
proof fn anchors_are_builders(board: Board, morning: Morning, strict: Morning, plan: Plan) {
  require strict.allows(plan)
  require every seat in morning.familiar { strict.familiar.has(seat) }
  require every seat in morning.anchors.seats { strict.anchors.is_staffed(seat.card) }
  require are_builders(board, strict.familiar) and are_in_building(board, strict.anchors)
  require offers_every_builder(board, morning, strict)
  claim spares_builders(board, morning, plan)

  prove every card in board.cards {
    if strict.anchors.is_staffed(card.id) { has_a_builder(board, plan, card) }
  }

  prove every rival: Plan {
    if morning.allows_but_for_reservations(rival) {
      every seat in morning.anchors.seats { has_anchor(rival, seat.card, strict.familiar) }
    }
  }

  prove every rival: Plan {
    every card in board.cards {
      if morning.allows_but_for_reservations(rival)
          and card.is_in(:building)
          and has_a_builder(board, rival, card) {
        has_anchor(rival, card.id, strict.familiar)
      }
    }
  }
}

// A card goes without only if any rival plan that anchored it would let down one that was already
// kept, or one that's as fresh.
spec fn yields_only_to_fresher_cards(
  board: Board,
  kept: Plan,
  anchors: Plan,
  familiar: [Seat],
  card: CardId,
) -> Bool {
  anchors.is_staffed(card) or every rival: Plan {
    not has_anchor(rival, card, familiar) or any seat in anchors.seats {
      not has_anchor(rival, seat.card, familiar)
        and (kept.is_staffed(seat.card) or is_as_fresh(board, seat.card, card))
    }
  }
}

// Anchors as many of the other cards as it can, while each card that has an anchor keeps one.
fn more_anchors(board: Board, kept: Plan, others: [Card], familiar: [Seat]) -> Plan {
  proved require every seat in kept.seats { familiar.has(seat) }
  claim is_only_anchors(result, familiar)
  claim every seat in kept.seats { result.is_staffed(seat.card) }
  claim every seat in result.seats {
    kept.is_staffed(seat.card) or others.any(card => card.id == seat.card)
  }

  claim every card in others {
    yields_only_to_fresher_cards(board, kept, result, familiar, card.id)
  }

  cards = kept.seats.map(seat => seat.card) + freshest_first(board, others).map(card => card.id)
  anchors = choose_anchors(cards, familiar)
  prove every at in 0..kept.seats.size { anchors.is_staffed(cards[at]) }
  prove every at in kept.seats.size..cards.size {
    every card in cards[..at] { kept.is_staffed(card) or is_as_fresh(board, card, cards[at]) }
  }

  prove every at in 0..cards.size {
    yields_only_to_fresher_cards(board, kept, anchors, familiar, cards[at])
  }

  prove every card in others { cards.has(card.id) }
  anchors
}

fn builders_seats(board: Board, cards: [Card], present: [Person]) -> List<Seat> {
  claim every seat: Seat {
    result.has(seat)
      == (present.any(it => it.id == seat.person)
        and any card in cards { card.id == seat.card and has_built(board, seat.person, card) })
  }

  cards.flat_map(card => {
    builders = present.filter(person => has_built(board, person.id, card))
    builders.map(person => Seat { person: person.id, card: card.id })
  })
}

// The card that was built last comes first, and one that's in no confirmed pairs comes last. Ties
// go to the more urgent.
fn freshest_first(board: Board, cards: [Card]) -> List<Card> {
  claim every card: Card { result.has(card) == cards.has(card) }
  claim every later in 0..result.size {
    every earlier in 0..later { is_as_fresh(board, result[earlier].id, result[later].id) }
  }

  cards.sorted_by(card => match latest_session(board, card.id) {
    some(at) => (false, -board.sessions[at].day(), -at)
    none => (true, 0, 0)
  })
}

// Unlike a card's last pair, this may be from today, and it doesn't matter who's in.
fn latest_session(board: Board, card: CardId) -> Size? {
  claim if result is some(at) {
    at < board.sessions.size and board.sessions[at].as_merged.is_staffed(card)
  }

  claim every other in 0..board.sessions.size {
    if board.sessions[other].as_merged.is_staffed(card) {
      result is some(at) and board.is_as_recent(at, other)
    }
  }

  var latest: Size? = none
  for at, session in board.sessions {
    is_older = latest is some(found) and session.date < board.sessions[found].date
    if session.as_merged.is_staffed(card) and not is_older { latest = at }
  }

  latest
}
