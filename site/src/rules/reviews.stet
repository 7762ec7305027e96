// Proposes a reviewer for each card in review. A review is done beside the day's pairing, so it
// takes nobody out of their pair.
import time { Date }
import ./boards { Board }
import ./builders { has_built }
import ./cards { Card }
import ./knowledge { Knowledge }
import ./people { PersonId }
import ./plans { Plan }
import ./reservations { is_reserved, reservation_holder }

pub type Reviewer =
  | proposed(PersonId)
  | others_are_away  // Some of the team didn't build it, but none of those is available.
  | everyone_built_it

pub data Review { card: Card, reviewer: Reviewer }

// This is the rule as the brief gives it, and is kept apart from the code that it checks.
spec fn never_built(board: Board, person: PersonId, card: Card) -> Bool {
  not card.ticked_builders.has(person) and every session in board.sessions {
    every seat in session.as_merged.seats { seat.person != person or seat.card != card.id }
  }
}

pub spec fn could_review(board: Board, id: PersonId, card: Card) -> Bool {
  never_built(board, id, card)
    and any person in board.people { person.id == id and not person.has_left }
}

pub spec fn has_a_reviewer(board: Board, card: Card) -> Bool {
  any person in board.people { could_review(board, person.id, card) }
}

spec fn is_right(board: Board, date: Date, card: Card, reviewer: Reviewer) -> Bool {
  exists = any person in board.people {
    not person.has_left and never_built(board, person.id, card)
  }

  match reviewer {
    :proposed(id) => never_built(board, id, card)
      and any person in board.people { person.id == id and person.is_available(date) }
    :others_are_away => exists and every person in board.people {
      not (person.is_available(date) and never_built(board, person.id, card))
    }
    :everyone_built_it => not exists
  }
}

// Whoever is reserved is proposed whenever they're in.
spec fn heeds_reservation(board: Board, date: Date, card: Card, reviewer: Reviewer) -> Bool {
  every person in board.people {
    if is_reserved(board, person.id, card) and person.is_available(date) {
      reviewer == :proposed(person.id)
    }
  }
}

pub fn propose_reviews(board: Board, date: Date) -> List<Review> {
  claim result.map(review => review.card) == board.cards.filter(card => card.is_in(:review))
  claim every review in result { is_right(board, date, review.card, review.reviewer) }
  claim every review in result { heeds_reservation(board, date, review.card, review.reviewer) }

  knowledge = Knowledge(board, date)
  waiting = board.cards.filter(card => card.is_in(:review))
  var busy = waiting.filter_map(card => reservation_holder(board, card))
  var reviews = List<Review>()
  for card in waiting {
    reviewer = choose_reviewer(board, date, card, knowledge, busy)
    if reviewer is :proposed(person) and card.reserved_reviewer != person { busy.push(person) }
    reviews.push(Review { card, reviewer })
  }

  reviews
}

// Those on the team, in or away, who haven't built the card.
pub fn possible_reviewers(board: Board, card: Card) -> List<PersonId> {
  claim every id: PersonId { result.has(id) == could_review(board, id, card) }
  claim if board.repeats_no_id() { result.all_distinct(id => id) }

  able = board.people.filter(it => not it.has_left and not has_built(board, it.id, card))
  able.map(person => person.id)
}

// Whether the card has possible reviewers before these pairs, and would have none after them.
pub spec fn uses_up(board: Board, plan: Plan, card: Card) -> Bool {
  has_a_reviewer(board, card) and every person in board.people {
    not could_review(board, person.id, card) or plan.is_on(person.id, card.id)
  }
}

// The card's possible reviewers if these pairs would use it up, and otherwise nobody.
pub fn last_reviewers(board: Board, plan: Plan, card: Card) -> List<PersonId> {
  claim result.is_empty() == not uses_up(board, plan, card)
  claim result.is_empty() or every id: PersonId { result.has(id) == could_review(board, id, card) }

  reviewers = possible_reviewers(board, card)
  if reviewers.all(id => plan.is_on(id, card.id)) { reviewers } else { [] }
}

// The cards that a change by hand would use up, beyond those that the pairs use up as they are.
pub fn newly_used_up(board: Board, before: Plan, after: Plan) -> List<Card> {
  claim every card: Card {
    result.has(card)
      == (board.cards.has(card)
        and uses_up(board, after, card)
        and not uses_up(board, before, card))
  }

  joined = after.seats.filter(seat => not before.seats.has(seat))
  board.cards.filter(card => {
    joined.any(seat => seat.card == card.id)
      and not last_reviewers(board, after, card).is_empty()
      and last_reviewers(board, before, card).is_empty()
  })
}

pub fn available_reviewers(board: Board, date: Date, card: Card) -> List<PersonId> {
  claim every id: PersonId { result.has(id) == is_right(board, date, card, :proposed(id)) }

  able = board.people.filter(it => it.is_available(date) and not has_built(board, it.id, card))
  able.map(person => person.id)
}

// Whoever is reserved comes first, then whoever has the fewest reviews, and then whoever knows the
// card's parts best.
fn choose_reviewer(
  board: Board,
  date: Date,
  card: Card,
  knowledge: Knowledge,
  busy: [PersonId],
) -> Reviewer {
  claim is_right(board, date, card, result)
  claim heeds_reservation(board, date, card, result)

  best = available_reviewers(board, date, card).min_by(
    person => (
      card.reserved_reviewer != person,
      busy.count(other => other == person),
      -card.parts.sum(part => knowledge.percent(person, part)),
    )
  )
  if best is some(person) { return :proposed(person) }

  if board.team().all(person => has_built(board, person.id, card)) {
    :everyone_built_it
  } else {
    :others_are_away
  }
}
