// Confirming a day's pairs, and taking them back.
import time { Date }
import ./boards { Board, Session }
import ./builders { differs_only_in_ticks, has_built, has_tick, keep_ticked_builders, keeps_tick }
import ./cards { Card }
import ./mornings { Morning }
import ./people { PersonId }
import ./planner
import ./plans { Plan }
import ./reservations { is_reserved }
import ./reviews { has_a_reviewer, uses_up }

// Records the pairs, and moves their cards to Building. Returns false if they break a rule, as they
// may if another tab has changed the board since they were proposed.
pub fn confirm(edit board: Board, date: Date, plan: Plan) -> Bool {
  claim result == Morning(old board, date).allows(plan)
  claim if not result { identical(board, old board) }
  claim if result {
    board.sessions.size == old board.sessions.size + 1
      and board.sessions[..old board.sessions.size] == old board.sessions
      and board.sessions.last() is some(added)
      and added.as_merged == plan
      and added.date == date
  }

  claim board.cards.size == (old board.cards).size
  claim every at, card in old board.cards {
    board.cards[at] == card or board.cards[at] == Card { ..card, stage: :building }
  }

  // Confirming never voids a reservation.
  claim every card in old board.cards {
    every id: PersonId {
      if card.is_open() and is_reserved(old board, id, card) { is_reserved(board, id, card) }
    }
  }

  // A card loses its last possible reviewer just when the pairs carried the warning.
  claim if result {
    every card in old board.cards {
      uses_up(old board, plan, card)
        == (has_a_reviewer(old board, card) and not has_a_reviewer(board, card))
    }
  }

  if not Morning(board, date).allows(plan) { return false }

  prove every card in board.cards {
    every seat in plan.seats {
      not (card.is_open() and seat.card == card.id and is_reserved(board, seat.person, card))
    }
  } by {
    if card.is_open() {
      mornings.allowed_plans_keep_reservations(board, date, plan, card)
    }
  }

  var session = Session(date, plan)
  for edit card in board.cards {
    if card.is_in(:ready) and plan.is_staffed(card.id) {
      card.stage = :building
      session.started.push(card.id)
    }
  }

  board.sessions.push(session)
  true
}

// Forgets the last session of this date, as if it had never been worked, though whoever has a tick
// stays a builder. It does nothing if those aren't the pairs that were seen, as when another tab
// has confirmed new ones.
pub fn take_back(edit board: Board, date: Date, seen: Plan) {
  spec before = old board.sessions
  claim match before.find_last_where(session => session.date == date) {
    some(at) if before[at].as_confirmed() == seen =>
      board.sessions == before[..at] + before[at + 1..]
    else => identical(board, old board)
  }

  // Whoever has a tick stays a builder, and so does every builder of a card in Review.
  claim board.cards.size == (old board.cards).size
  claim every at in 0..board.cards.size {
    (card, now) = ((old board.cards)[at], board.cards[at])
    differs_only_in_ticks(Card { ..card, stage: now.stage }, now) and every person: PersonId {
      stays_builder = has_tick(card, person) or card.is_in(:review)
      keeps_tick(card, now, person)
        and (not (stays_builder and has_built(old board, person, card))
          or has_built(board, person, now))
    }
  }

  // A card leaves Building only if no later day has built it.
  claim every at in 0..board.cards.size {
    (card, now) = ((old board.cards)[at], board.cards[at])
    now.stage == card.stage
      or (now.stage == :ready and every session in board.sessions {
        session.date <= date or not session.as_merged.is_staffed(card.id)
      })
  }

  // A card in Review was there already, and only its ticks may have changed.
  claim every now in board.cards {
    now.stage != :review or any card in old board.cards { differs_only_in_ticks(card, now) }
  }

  at = board.sessions.find_last_where(session => session.date == date) else return
  if board.sessions[at].as_confirmed() != seen { return }
  taken = board.sessions.remove(at)
  for edit card in board.cards {
    keep_ticked_builders(edit card, taken, board.sessions)
    if goes_back_to_ready(card, taken, board.sessions) { card.stage = :ready }
  }
}

// Whether the session started the card, which has neither moved on nor been built on a later day.
fn goes_back_to_ready(card: Card, taken_back: Session, remaining: [Session]) -> Bool {
  taken_back.started.has(card.id)
    and card.stage == :building
    and not remaining.any(it => it.date > taken_back.date and it.as_merged.is_staffed(card.id))
}

// A day is closed once a later day's pairs have followed from it.
pub fn is_closed(board: Board, date: Date, today: Date) -> Bool {
  board.sessions.any(session => date < session.date <= today)
}

// The board as it stood just before this date's last session. It's only right about that session's
// own cards, and so is only fit for describing its pairs.
pub fn before_confirming(take board: Board, date: Date) -> Board {
  claim result.people == old board.people
  claim result.cards.map(card => card.id) == (old board.cards).map(card => card.id)

  at = board.sessions.find_last_where(session => session.date == date) else return board
  last = board.sessions.remove(at)
  board.sessions.retain(session => session.date <= date)

  // Whatever has become of them since, the session's cards were in Ready if it started them, and
  // otherwise in Building. No other card is shown, so the stage that this gives it doesn't matter.
  for edit card in board.cards {
    card.stage = if last.started.has(card.id) { :ready } else { :building }
  }

  if last.before_merges is some(shown) { unmerge(edit board.sessions, shown) }
  board
}

// Gives the cards in these pairs their own days back, since the pairs are shown on those cards.
fn unmerge(edit sessions: List<Session>, shown: Plan) {
  for edit session in sessions {
    seats = session.before_merges?.seats else continue
    for seat in seats {
      if shown.is_staffed(seat.card) { session.as_merged.place(seat.person, seat.card) }
    }
  }
}

// The board on a later morning, if every proposal is confirmed until then and no card moves on.
pub fn forecast(take board: Board, today: Date, morning: Date) -> Board {
  claim result.people == old board.people
  claim result.cards.map(card => card.id) == (old board.cards).map(card => card.id)

  for date in today.through(morning) {
    if date == morning or board.is_confirmed(date) { continue }
    plan = planner.propose(board, date)
    if not plan.seats.is_empty() { _ = confirm(edit board, date, plan) }
  }

  board
}
