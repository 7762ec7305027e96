// Every change that the page can make to the board, so that one claim can cover them all.
import time { Date }
import extra/sortable/moves
import ./boards { Board, Edition }
import ./builders { BuildersAnswer, has_built, has_tick, is_recorded, keeps_tick }
import ./cards { Card, CardId, Stage }
import ./days
import ./edits { CardEntry, Opened, PersonEntry }
import ./files { BoardFile }
import ./merges { Merge }
import ./mornings { Morning }
import ./people { Absence, Person, PersonId }
import ./plans { Plan }
import ./refusals { ChangeRefusal }

pub type Change =
  | confirm(Date, Plan)
  | take_back(Date, Plan)
  | save_card(Opened<CardId, CardEntry>?, CardEntry)
  | drag_card(moves.Move<CardId>, Stage)
  | enter_review(BuildersAnswer, moves.Move<CardId>?)
  | card(CardId, CardChange)
  | merge_cards(Merge, BuildersAnswer?)
  | save_person(Opened<PersonId, PersonEntry>?, PersonEntry, today: Date)
  | person(PersonId, PersonChange)
  | clear_sample
  | open_file(BoardFile)

// Only :enter_review can put a card in Review.
pub type OtherStage = Stage where it != :review

pub type CardChange = send_to(OtherStage) | reserve(PersonId) | remove

pub type PersonChange =
  | mark_away(Date)
  | mark_back(Date)
  | add_absence(Absence)
  | cancel_absence(Absence)
  | leave
  | come_back

// What the team said when they were asked who built a card, if the change comes with that.
spec fn answer_in(change: Change) -> BuildersAnswer? {
  match change {
    :enter_review(answer, _) => answer
    :merge_cards(_, answer) => answer
    else => none
  }
}

// The card that has this one's work after the change.
spec fn successor(change: Change, card: CardId) -> CardId {
  if change is :merge_cards(merge, _) and merge.gone == card { merge.kept } else { card }
}

spec fn unticks(change: Change, person: PersonId, card: CardId) -> Bool {
  match change {
    :save_card(opened, entry) => opened?.id == card and entry.ticks.get(person) == false
    else => answer_in(change) is some(answer)
      and answer.card == card
      and answer.ticks.get(person) == false
  }
}

// Replacing the board aside, the only changes after which someone may no longer count as having
// built a card.
spec fn may_forget(change: Change, before: Board, person: PersonId, card: Card) -> Bool {
  match change {
    :take_back(_, plan) => not card.is_in(:review)
      and not has_tick(card, person)
      and any session in before.sessions {
        session.as_confirmed() == plan and session.as_merged.is_on(person, card.id)
      }
    :merge_cards(merge, _) => merge.gone == card.id  // They pass to the card that stays.
    else => unticks(change, person, card.id)
  }
}

spec fn may_halt(change: Change, after: Board, card: CardId) -> Bool {
  match change {
    :drag_card(move, _) => move.id == card
    :enter_review(answer, _) => answer.card == card
    :card(id, :send_to(_) | :remove) => id == card
    :merge_cards(merge, _) => merge.gone == card
    :take_back(date, _) => every session in after.sessions {
      session.date <= date or not session.as_merged.is_staffed(card)
    }
    else => false
  }
}

// The only changes that reserve a card's reviewer, change them or release them.
spec fn may_reserve(change: Change, before: Board, card: Card, reviewer: PersonId?) -> Bool {
  match change {
    :save_card(some(opened), entry) => opened.id == card.id
      and entry.reviewer != opened.shown.reviewer
      and entry.reviewer == reviewer
    :card(id, :reserve(person)) => id == card.id and reviewer == person
    :merge_cards(merge, _) => merge.kept == card.id
      and card.reserved_reviewer is none
      and reviewer == before.card(merge.gone)?.reserved_reviewer
    else => false
  }
}

// The one card that a change is for, unless it adds a new one.
spec fn subject(change: Change) -> CardId? {
  match change {
    :save_card(opened, _) => opened?.id
    :drag_card(move, _) => move.id
    :enter_review(answer, _) => answer.card
    :card(id, _) => id
    :merge_cards(merge, _) => merge.kept
    :confirm(_, _) | :take_back(_, _) | :save_person(_, _, _) | :person(_, _) => none
    :clear_sample | :open_file(_) => none
  }
}

spec fn is_refused(change: Change, board: Board) -> Bool {
  match change {
    :merge_cards(merge, some(answer)) => not merge.is_possible(board) or answer.card != merge.gone
    :merge_cards(merge, none) => not merge.is_possible(board)
      or (board.card(merge.kept)?.stage == :review and board.card(merge.gone)?.stage != :review)
    // A form has all of its card, so it can put back one that Undo has taken away.
    :save_card(some(opened), _) => board.card(opened.id)?.is_removed == true
    else => subject(change) is some(id) and board.card(id)?.is_removed != false
  }
}

pub fn Change.apply_to_edition(self, edit board: Board, seen: Edition) {
  claim fails == (old board.edition() != seen or is_refused(self, old board))
  claim if fails { identical(board, old board) }

  if board.edition() != seen { fail ChangeRefusal.board_replaced }
  @apply(edit board)
}

fn Change.apply(self, edit board: Board) {
  spec before = old board
  spec is_replaced = self is :open_file(_) or (self is :clear_sample and before.is_sample)

  claim fails == is_refused(self, before)
  claim if fails { identical(board, before) }

  // Nothing is saved to a card that's off the board, where nobody would see it.
  claim if succeeds and subject(self) is some(id) {
    before.card(id)?.is_removed != true and board.card(id) is not none
  }

  // No card is dropped, and none forgets a builder.
  claim is_replaced or every card in before.cards {
    any now in board.cards {
      now.id == card.id and every person: PersonId {
        if has_built(before, person, card) {
          has_built(board, person, now) or may_forget(self, before, person, card)
        }
      }
    }
  }

  // Whoever has a tick on a card keeps it until they're unticked there.
  claim is_replaced or every card in before.cards {
    any now in board.cards {
      now.id == card.id and every person: PersonId {
        if has_tick(card, person) { has_tick(now, person) or unticks(self, person, card.id) }
      }
    }
  }

  // A reservation outlasts absences, ticks and moves from stage to stage.
  claim is_replaced or every card in before.cards {
    any now in board.cards {
      now.id == card.id
        and (now.reserved_reviewer == card.reserved_reviewer
          or may_reserve(self, before, card, now.reserved_reviewer))
    }
  }

  // Confirmed pairs stay as they were, and any new ones keep the rules.
  claim match self {
    :confirm(date, plan) if Morning(before, date).allows(plan) => board.sessions.size
        == before.sessions.size + 1
      and board.sessions[..before.sessions.size] == before.sessions
      and board.sessions.last()?.as_merged == plan
    :take_back(_, _) => every session in board.sessions { before.sessions.has(session) }
    :merge_cards(_, _) => board.sessions.size == before.sessions.size
      and every at in 0..before.sessions.size {
        board.sessions[at].as_confirmed() == before.sessions[at].as_confirmed()
      }
    else => is_replaced or board.sessions == before.sessions
  }

  // Only moving or merging a card by hand can stop it from continuing, unless the pairs that are
  // taken back were the last to build it.
  claim is_replaced or every card in before.cards {
    not card.is_in(:building)
      or board.cards.any(now => now.id == card.id and now.is_in(:building))
      or may_halt(self, board, card.id)
  }

  // No work enters Review without the team saying who built it, on its own card or on another.
  claim fails or self is :open_file(_) or every now in board.cards {
    every id: CardId {
      has_its_work = id == now.id or (successor(self, id) == now.id and before.repeats_no_id())
      if now.is_in(:review) and has_its_work {
        answer_in(self)?.card == id
          or any card in before.cards { card.id == id and card.is_in(:review) }
      }
    }
  }

  // Whoever they tick then has a tick on the card that has the work, and counts as having built it.
  claim if succeeds and answer_in(self) is some(answer) {
    board.card(successor(self, answer.card)) is some(card)
      and (card.stage == :review or self is :merge_cards(_, _))
      and answer.is_kept_on(card, board)
  }

  // Nobody's record can pass to someone else, and a real board never comes to be the sample.
  claim is_replaced
    or every person in before.people { board.people.any(now => now.id == person.id) }
  claim if before.repeats_no_id() { board.repeats_no_id() }
  claim self is :open_file(_) or before.is_sample or not board.is_sample

  // Opening a file leaves just the board that's in it.
  claim if self is :open_file(file) {
    identical(board, Board { ..file.board, replacements: board.replacements })
  }

  // Clearing or replacing the board makes a new edition, and nothing else does.
  claim board.replacements == before.replacements + if is_replaced { 1 } else { 0 }

  if @is_for_a_gone_card(board) { fail ChangeRefusal.card_off_the_board }
  match self {
    :confirm(date, plan) => _ = days.confirm(edit board, date, plan)
    :take_back(date, plan) => days.take_back(edit board, date, plan)
    :save_card(opened, entry) => edits.save_card(edit board, opened, entry)
    :drag_card(move, stage) => drag_card(edit board, move, stage)
    :enter_review(answer, drop) => enter_review(edit board, answer, drop)
    :card(id, change) => if edit board.card(id) is some(card) { change.apply(edit card) }
    :merge_cards(merge, answer) => merge_cards(edit board, merge, answer)
    :save_person(opened, entry, today) => edits.save_person(edit board, opened, entry, today)
    :person(id, change) => if edit board.person(id) is some(person) { change.apply(edit person) }
    :clear_sample => if board.is_sample { board.replace_with(Board {}) }
    :open_file(file) => board.replace_with(file.board)
  }
}

// A card has gone if it was removed or merged away, or if Undo has taken it away altogether.
fn Change.is_for_a_gone_card(self, board: Board) -> Bool {
  match self {
    :drag_card(move, _) => not is_on_board(board, move.id)
    :enter_review(answer, _) => not is_on_board(board, answer.card)
    :card(id, _) => not is_on_board(board, id)
    // A form has all of its card, so it can put back one that Undo has taken away.
    :save_card(opened, _) => opened is some(it) and board.card(it.id)?.is_removed == true
    :merge_cards(_, _) => false  // A merge checks both of its cards, and has its own refusal.
    :confirm(_, _) | :take_back(_, _) | :save_person(_, _, _) | :person(_, _) => false
    :clear_sample | :open_file(_) => false
  }
}

fn is_on_board(board: Board, id: CardId) -> Bool { board.card(id)?.is_removed == false }

fn drag_card(edit board: Board, move: moves.Move<CardId>, stage: Stage) {
  // A card that was dragged within Review may have just been taken out of it by another tab.
  is_in_review = board.cards.any(card => card.id == move.id and card.is_in(:review))
  if stage == :review and not is_in_review { return }
  move.apply(edit board.cards, card => card.id)
  if edit board.card(move.id) is some(card) { card.stage = stage }
}

fn enter_review(edit board: Board, answer: BuildersAnswer, drop: moves.Move<CardId>?) {
  spec before = old board
  claim identical(board, Board { ..before, cards: board.cards })
  claim if before.repeats_no_id() { board.repeats_no_id() }
  claim every card in before.cards {
    any now in board.cards { follows_answer(answer, card, now) }
  }

  claim every now in board.cards {
    any card in before.cards { follows_answer(answer, card, now) }
  }

  claim if before.card(answer.card) is not none {
    board.card(answer.card) is some(card)
      and card.stage == :review
      and answer.is_kept_on(card, board)
  }

  if drop is some(move) { move.apply(edit board.cards, card => card.id) }
  spec moved = board
  answer.apply(edit board)
  if edit board.card(answer.card) is some(card) { card.stage = :review }
  prove every at in 0..moved.cards.size { follows_answer(answer, moved.cards[at], board.cards[at]) }
  prove every card in moved.cards { before.cards.has(card) }
}

spec fn follows_answer(answer: BuildersAnswer, card: Card, now: Card) -> Bool {
  now.id == card.id
    and now.reserved_reviewer == card.reserved_reviewer
    and now.is_removed == card.is_removed
    and (now.stage == card.stage or card.id == answer.card)
    and every person: PersonId {
      keeps_tick(card, now, person)
        or (card.id == answer.card and answer.ticks.get(person) == false)
    }
}

// The ticks are for the card that goes, so the one that stays keeps its own builders.
fn merge_cards(edit board: Board, merge: Merge, answer: BuildersAnswer?) {
  spec before = old board
  spec change = Change.merge_cards(merge, answer)
  claim fails == is_refused(change, before)
  claim if fails { identical(board, before) }
  claim identical(board, Board { ..before, cards: board.cards, sessions: board.sessions })
  claim board.cards.size == before.cards.size and board.sessions.size == before.sessions.size
  claim if before.repeats_no_id() { board.repeats_no_id() }
  claim every at in 0..before.sessions.size {
    board.sessions[at].as_confirmed() == before.sessions[at].as_confirmed()
  }

  claim fails or every at in 0..before.cards.size {
    (card, now) = (before.cards[at], board.cards[at])
    now.id == card.id
      and now.stage == card.stage
      and now.is_removed == (card.is_removed or card.id == merge.gone)
      and (now.reserved_reviewer == card.reserved_reviewer
        or may_reserve(change, before, card, now.reserved_reviewer))
  }

  claim every at in 0..before.cards.size {
    (card, now) = (before.cards[at], board.cards[at])
    every person: PersonId {
      (card.id == merge.gone
          or not has_built(before, person, card)
          or has_built(board, person, now))
        and (not has_tick(card, person)
          or has_tick(now, person)
          or unticks(change, person, card.id))
    }
  }

  claim if succeeds and answer is some(it) {
    board.card(merge.kept) is some(card) and it.is_kept_on(card, board)
  }

  merge.check(board)
  if answer is some(it) {
    if it.card != merge.gone { fail ChangeRefusal.builders_not_asked }
    it.apply(edit board)
  } else if merge.enters_review(board) {
    fail ChangeRefusal.builders_not_asked
  }

  spec answered = board
  merge.apply(edit board)
  prove every at in 0..before.cards.size {
    every person: PersonId { keeps_tick(answered.cards[at], board.cards[at], person) }
  }

  prove every person: PersonId {
    every id: CardId {
      if is_recorded(before.sessions, person, id) {
        is_recorded(board.sessions, person, successor(change, id))
      }
    }
  }
}

fn CardChange.apply(self, edit card: Card) {
  match self {
    :send_to(stage) => card.stage = stage
    :reserve(person) => card.reserved_reviewer = person
    :remove => card.is_removed = true
  }
}

fn PersonChange.apply(self, edit person: Person) {
  match self {
    :mark_away(date) => person.mark_away(date)
    :mark_back(date) => person.mark_back(date)
    :add_absence(absence) => if not person.absences.has(absence) { person.absences.push(absence) }
    :cancel_absence(absence) => person.absences.retain(other => other != absence)
    :leave => person.has_left = true
    :come_back => person.has_left = false
  }
}
