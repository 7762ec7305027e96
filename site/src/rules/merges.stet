// Two cards that are the same work can be made one.
import ./boards { Board }
import ./cards { Card, CardId }

pub data Merge { gone: CardId, kept: CardId }

// One of the two has been removed, merged away or finished since the merge was asked for.
pub data CardHasGone {}

fn can_merge(card: Card) -> Bool { card.is_open() or card.is_in(:review) }

// The cards that this one can be merged into, in the order of the board's columns.
pub fn merge_targets(board: Board, id: CardId) -> List<Card> {
  gone = board.card(id) else return []
  if not can_merge(gone) { return [] }
  board.cards.filter(card => card.id != id and can_merge(card)).sorted_by(card => Int(card.stage))
}

pub fn Merge.apply(self, edit board: Board) {
  gone = copy (board.card(@gone) else fail CardHasGone {})
  kept = board.card(@kept) else fail CardHasGone {}
  if @gone == @kept or not can_merge(gone) or not can_merge(kept) { fail CardHasGone {} }

  for edit card in board.cards {
    if card.id == @kept { absorb(edit card, gone) }
    if card.id == @gone { card.is_removed = true }
  }

  for edit session in board.sessions {
    if not session.plan.is_staffed(@gone) { continue }
    if session.before_merges is none { session.before_merges = session.plan }
    session.plan.move_crew(@gone, @kept)
  }
}

fn absorb(edit card: Card, other: Card) {
  add_missing(edit card.parts, other.parts)
  add_missing(edit card.other_builders, other.other_builders)
  if card.asked_reviewer is none { card.asked_reviewer = other.asked_reviewer }
}

fn add_missing<T: Equal + Copy + Owned>(edit items: List<T>, more: [T]) {
  for item in more {
    if not items.has(item) { items.push(item) }
  }
}
