// Who has built a card, and so can't review it. There are two ways to be one of its builders: to be
// on it in confirmed pairs, or to be ticked on it, on its form or in an answer to "Who built it?"
//
// An answer also ticks those whom confirmed pairs have on the card, so that they stay builders if
// the pairs are taken back. Their ticks are deferred until then. Any sooner, and their first day on
// the card would show them as returning to it.
import ./boards { Board, Session }
import ./cards { Card, CardId }
import ./lists { add_missing }
import ./people { PersonId }

pub fn has_built(board: Board, person: PersonId, card: Card) -> Bool {
  card.ticked_builders.has(person) or is_recorded(board.sessions, person, card.id)
}

// Whether confirmed pairs have them on the card, or on one that was merged into it.
pub fn is_recorded(sessions: [Session], person: PersonId, card: CardId) -> Bool {
  sessions.any(session => session.as_merged.is_on(person, card))
}

// Whether they have a tick on the card, deferred or not.
pub spec fn has_tick(card: Card, person: PersonId) -> Bool {
  card.ticked_builders.has(person) or card.deferred_ticks.has(person)
}

// Whether any tick that they had is still there, and hasn't become a deferred one.
pub spec fn keeps_tick(card: Card, now: Card, person: PersonId) -> Bool {
  (not card.ticked_builders.has(person) or now.ticked_builders.has(person))
    and (not has_tick(card, person) or has_tick(now, person))
}

pub spec fn differs_only_in_ticks(card: Card, now: Card) -> Bool {
  now == Card { ..card, ticked_builders: now.ticked_builders, deferred_ticks: now.deferred_ticks }
}

// Saves the boxes that were clicked on the card's form.
pub fn save_ticks(edit card: Card, ticks: Map<PersonId, Bool>) {
  apply_ticks(edit card.ticked_builders, ticks)
}

// The card that stays in a merge gains the other's ticks. merges.stet passes on its pairs.
pub fn add_ticks_of(edit card: Card, other: Card) {
  add_missing(edit card.ticked_builders, other.ticked_builders)
  add_missing(edit card.deferred_ticks, other.deferred_ticks)
}

// Keeps whoever has a tick as a builder, now that a session has been taken back.
pub fn keep_ticked_builders(edit card: Card, taken_back: Session, remaining: [Session]) {
  if not taken_back.as_merged.is_staffed(card.id) { return }

  // These people were shown ticked as the card entered Review, but an older board didn't save that.
  if card.is_in(:review) {
    add_missing(edit card.deferred_ticks, taken_back.as_merged.crew(card.id))
  }

  settle_deferred_ticks(edit card, remaining)
}

// What the team said when they were asked who built a card whose work was on its way to Review.
pub type BuildersAnswer { pub readonly card: CardId, pub readonly ticks: Map<PersonId, Bool> }

// Those whom confirmed pairs have on the card were shown ticked too, in boxes that are locked.
pub fn BuildersAnswer.new(
  board: Board,
  card: CardId,
  ticks: Map<PersonId, Bool>,
) -> BuildersAnswer {
  claim result.card == card
  claim every id: PersonId {
    is_locked = board.team().any(it => it.id == id) and is_recorded(board.sessions, id, card)
    result.ticks.get(id) == if is_locked { some(true) } else { ticks.get(id) }
  }

  var shown = copy ticks
  for person in board.team() {
    if is_recorded(board.sessions, person.id, card) { shown[person.id] = true }
  }

  BuildersAnswer { card, ticks: shown }
}

pub fn BuildersAnswer.apply(self, edit board: Board) {
  spec before = old board
  claim identical(board, Board { ..before, cards: board.cards })
  claim board.cards.size == before.cards.size
  claim every at in 0..before.cards.size {
    (card, now) = (before.cards[at], board.cards[at])
    differs_only_in_ticks(card, now) and every person: PersonId {
      (card.id == @card and @ticks.get(person) == false) or keeps_tick(card, now, person)
    }
  }

  claim if board.card(@card) is some(card) { @is_kept_on(card, board) }

  if edit board.cards.first_where(it => it.id == @card) is some(card) {
    card.ticked_builders.retain(person => @ticks.get(person) != false)
    apply_ticks(edit card.deferred_ticks, @ticks)
    settle_deferred_ticks(edit card, board.sessions)
  }
}

// Whether everyone whom the answer ticked has a tick on this card, and counts as having built it.
pub spec fn BuildersAnswer.is_kept_on(self, card: Card, board: Board) -> Bool {
  every person: PersonId {
    if @ticks.get(person) == true { has_tick(card, person) and has_built(board, person, card) }
  }
}

// Adds those who were ticked, drops those who were unticked, and leaves the rest.
fn apply_ticks(edit people: List<PersonId>, ticks: Map<PersonId, Bool>) {
  claim every person: PersonId {
    people.has(person) == (ticks.get(person) else (old people).has(person))
  }

  people.retain(person => ticks.get(person) != false)
  people.append(ticks.keys().filter(it => ticks.get(it) == true and not people.has(it)))
}

// A tick stays deferred only while confirmed pairs have its person on the card.
fn settle_deferred_ticks(edit card: Card, sessions: [Session]) {
  claim differs_only_in_ticks(old card, card)
  claim every person: PersonId {
    keeps_tick(old card, card, person)
      and (not has_tick(card, person)
        or card.ticked_builders.has(person)
        or is_recorded(sessions, person, card.id))
  }

  unrecorded = card.deferred_ticks.filter(person => not is_recorded(sessions, person, card.id))
  add_missing(edit card.ticked_builders, unrecorded)
  card.deferred_ticks.retain(person => not unrecorded.has(person))
}
