// Two cards that are the same work can be made one.
import ./boards { Board, Session }
import ./builders { add_ticks_of, has_built }
import ./cards { Card, CardId }
import ./lists { add_missing, is_union }
import ./people { PersonId }
import ./plans { Seat }
import ./refusals { ChangeRefusal }
import ./reviews { could_review }

pub data Merge { gone: CardId, kept: CardId }

fn can_merge(card: Card) -> Bool { card.is_open() or card.is_in(:review) }

// This is the rule as the owner gives it, and is kept apart from the code that it checks.
pub spec fn Merge.is_possible(self, board: Board) -> Bool {
  @gone != @kept and is_unfinished(board, @gone) and is_unfinished(board, @kept)
}

spec fn is_unfinished(board: Board, id: CardId) -> Bool {
  board.card(id) is some(card) and not card.is_removed and card.stage != :done
}

// The cards that this one can be merged into, in the order of the board's columns.
pub fn merge_targets(board: Board, id: CardId) -> List<Card> {
  claim if board.repeats_no_id() {
    every card: Card {
      result.has(card)
        == (board.cards.has(card) and Merge { gone: id, kept: card.id }.is_possible(board))
    }
  }

  gone = board.card(id) else return []
  if not can_merge(gone) { return [] }
  board.cards.filter(card => card.id != id and can_merge(card)).sorted_by(card => Int(card.stage))
}

pub fn Merge.check(self, board: Board) {
  are_mergeable = @gone != @kept
    and board.card(@gone) is some(gone)
    and board.card(@kept) is some(kept)
    and can_merge(gone)
    and can_merge(kept)
  if not are_mergeable { fail ChangeRefusal.cards_not_mergeable }
}

// Whether it takes work into Review, so that the team has to say who built the card that goes.
pub fn Merge.enters_review(self, board: Board) -> Bool {
  board.card(@gone)?.is_open() == true and board.card(@kept)?.is_in(:review) == true
}

pub fn Merge.apply(self, edit board: Board) {
  spec before = old board
  claim succeeds == @is_possible(before)
  claim if fails { identical(board, before) }
  claim identical(board, Board { ..before, cards: board.cards, sessions: board.sessions })

  // Every card keeps its place, and no third card changes.
  claim board.cards.map(card => card.id) == before.cards.map(card => card.id)
  claim if succeeds and before.card(@gone) is some(other) {
    every at in 0..before.cards.size {
      (card, now) = (before.cards[at], board.cards[at])
      if card.id == @kept {
        has_absorbed(card, other, now)
      } else {
        now == Card { ..card, is_removed: card.is_removed or card.id == @gone }
      }
    }
  }

  claim if before.repeats_no_id() { board.repeats_no_id() }

  // The pairs stay on record as they were confirmed, and count for the card that stays.
  claim board.sessions.size == before.sessions.size
  claim if succeeds {
    every at in 0..before.sessions.size { @carries_over(before.sessions[at], board.sessions[at]) }
  }

  // Whoever built either card can't review the one that stays.
  claim if succeeds and before.card(@gone) is some(other) {
    every at in 0..before.cards.size {
      every person: PersonId {
        built_either =
          has_built(before, person, before.cards[at]) or has_built(before, person, other)
        not (before.cards[at].id == @kept
          and built_either
          and could_review(board, person, board.cards[at]))
      }
    }
  }

  @check(board)
  gone = copy (board.card(@gone) else panic("it has just been checked"))
  for edit card in board.cards {
    if card.id == @kept { absorb(edit card, gone) }
    if card.id == @gone { card.is_removed = true }
  }

  for edit session in board.sessions {
    if not session.as_merged.is_staffed(@gone) { continue }
    if session.before_merges is none { session.before_merges = session.as_merged }
    session.as_merged.move_crew(@gone, @kept)
  }

  prove every at in 0..before.sessions.size {
    @carries_over(before.sessions[at], board.sessions[at])
  }

  prove every person: PersonId {
    if before.sessions.any(
      it => it.as_merged.is_on(person, @gone) or it.as_merged.is_on(person, @kept)
    ) {
      board.sessions.any(it => it.as_merged.is_on(person, @kept))
    }
  }
}

spec fn has_absorbed(card: Card, other: Card, now: Card) -> Bool {
  reviewer = if card.reserved_reviewer is none {
    other.reserved_reviewer
  } else {
    card.reserved_reviewer
  }

  now == Card {
    ..card,
    parts: now.parts,
    ticked_builders: now.ticked_builders,
    deferred_ticks: now.deferred_ticks,
    reserved_reviewer: reviewer,
  }
    and is_union(now.parts, card.parts, other.parts)
    and is_union(now.ticked_builders, card.ticked_builders, other.ticked_builders)
    and is_union(now.deferred_ticks, card.deferred_ticks, other.deferred_ticks)
}

spec fn Merge.carries_over(self, session: Session, now: Session) -> Bool {
  now.date == session.date
    and now.started == session.started
    and now.as_confirmed() == session.as_confirmed()
    and every seat: Seat {
      now.as_merged.seats.has(seat)
        == (seat.card != @gone
          and (session.as_merged.seats.has(seat)
            or (seat.card == @kept and session.as_merged.is_on(seat.person, @gone))))
    }
}

fn absorb(edit card: Card, other: Card) {
  claim has_absorbed(old card, other, card)

  add_missing(edit card.parts, other.parts)
  add_ticks_of(edit card, other)
  if card.reserved_reviewer is none { card.reserved_reviewer = other.reserved_reviewer }
}
