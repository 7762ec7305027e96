// The two changes that can bring work into Review, with the team's answer about who built it.
//
// The claims here are steps for the prover, and promise the user nothing new. They repeat the parts
// of `Change.apply`'s claims that concern these two changes, which keeps that proof small.
import extra/sortable/moves
import ./boards { Board }
import ./builders { BuildersAnswer, has_built, has_tick, is_recorded, keeps_tick }
import ./cards { Card, CardId }
import ./changes { Change }
import ./merges { Merge }
import ./people { PersonId }
import ./promises { is_refused, may_reserve, successor, unticks }
import ./refusals { ChangeRefusal }

// If the card was dragged to Review, `drop` says to where.
pub fn enter_review(edit board: Board, answer: BuildersAnswer, drop: moves.Move<CardId>?) {
  spec before = old board
  claim identical(board, Board { ..before, cards: board.cards })
  claim if before.repeats_no_id() { board.repeats_no_id() }
  claim every card in before.cards {
    any now in board.cards { follows_answer(answer, card, now) }
  }

  claim every now in board.cards {
    any card in before.cards { follows_answer(answer, card, now) }
  }

  claim if before.card(answer.card) is not none {
    board.card(answer.card) is some(card)
      and card.stage == :review
      and answer.is_kept_on(card, board)
  }

  if drop is some(move) { move.apply(edit board.cards, card => card.id) }
  spec moved = board
  answer.apply(edit board)
  if edit board.card(answer.card) is some(card) { card.stage = :review }
  prove every at in 0..moved.cards.size { follows_answer(answer, moved.cards[at], board.cards[at]) }
  prove every card in moved.cards { before.cards.has(card) }
}

spec fn follows_answer(answer: BuildersAnswer, card: Card, now: Card) -> Bool {
  now.id == card.id
    and now.reserved_reviewer == card.reserved_reviewer
    and now.is_removed == card.is_removed
    and (now.stage == card.stage or card.id == answer.card)
    and every person: PersonId {
      keeps_tick(card, now, person)
        or (card.id == answer.card and answer.ticks.get(person) == false)
    }
}

// Only a merge that takes work into Review needs an answer. Its ticks are for the card that goes,
// so the one that stays keeps its own builders.
pub fn merge_cards(edit board: Board, merge: Merge, answer: BuildersAnswer?) {
  spec before = old board
  spec change = Change.merge_cards(merge, answer)
  claim fails == is_refused(change, before)
  claim if fails { identical(board, before) }
  claim identical(board, Board { ..before, cards: board.cards, sessions: board.sessions })
  claim board.cards.size == before.cards.size and board.sessions.size == before.sessions.size
  claim if before.repeats_no_id() { board.repeats_no_id() }
  claim every at in 0..before.sessions.size {
    board.sessions[at].as_confirmed() == before.sessions[at].as_confirmed()
  }

  claim fails or every at in 0..before.cards.size {
    (card, now) = (before.cards[at], board.cards[at])
    now.id == card.id
      and now.stage == card.stage
      and now.is_removed == (card.is_removed or card.id == merge.gone)
      and (now.reserved_reviewer == card.reserved_reviewer
        or may_reserve(change, before, card, now.reserved_reviewer))
  }

  claim every at in 0..before.cards.size {
    (card, now) = (before.cards[at], board.cards[at])
    every person: PersonId {
      (card.id == merge.gone
          or not has_built(before, person, card)
          or has_built(board, person, now))
        and (not has_tick(card, person)
          or has_tick(now, person)
          or unticks(change, person, card.id))
    }
  }

  claim if succeeds and answer is some(it) {
    board.card(merge.kept) is some(card) and it.is_kept_on(card, board)
  }

  merge.check(board)
  if answer is some(it) {
    if it.card != merge.gone { fail ChangeRefusal.builders_not_asked }
    it.apply(edit board)
  } else if merge.enters_review(board) {
    fail ChangeRefusal.builders_not_asked
  }

  spec answered = board
  merge.apply(edit board)
  prove every at in 0..before.cards.size {
    every person: PersonId { keeps_tick(answered.cards[at], board.cards[at], person) }
  }

  prove every person: PersonId {
    every id: CardId {
      if is_recorded(before.sessions, person, id) {
        is_recorded(board.sessions, person, successor(change, id))
      }
    }
  }
}
