// Every change that the page can make to the board, so that one claim can cover them all.
import time { Date }
import extra/sortable/moves
import ./boards { Board, Edition }
import ./builders { BuildersAnswer }
import ./cards { Card, CardId, Stage }
import ./days
import ./edits { CardEntry, Opened, PersonEntry }
import ./files { BoardFile }
import ./into_review { enter_review, merge_cards }
import ./merges { Merge }
import ./people { Absence, Person, PersonId }
import ./plans { Plan }
import ./promises
import ./refusals { ChangeRefusal }

pub type Change =
  | confirm(Date, Plan)
  | take_back(Date, Plan)
  | save_card(Opened<CardId, CardEntry>?, CardEntry)
  | drag_card(moves.Move<CardId>, Stage)
  | enter_review(BuildersAnswer, moves.Move<CardId>?)
  | card(CardId, CardChange)
  | merge_cards(Merge, BuildersAnswer?)
  | save_person(Opened<PersonId, PersonEntry>?, PersonEntry, today: Date)
  | person(PersonId, PersonChange)
  | clear_sample
  | open_file(BoardFile)

// Only :enter_review can put a card in Review.
pub type OtherStage = Stage where it != :review

pub type CardChange = send_to(OtherStage) | reserve(PersonId) | remove

pub type PersonChange =
  | mark_away(Date)
  | mark_back(Date)
  | add_absence(Absence)
  | cancel_absence(Absence)
  | leave
  | come_back

pub fn Change.apply_to_edition(self, edit board: Board, seen: Edition) {
  claim fails == (old board.edition() != seen or promises.is_refused(self, old board))
  claim if fails { identical(board, old board) }

  if board.edition() != seen { fail ChangeRefusal.board_replaced }
  @apply(edit board)
}

// Each of these claims is a promise to the user. promises.stet spells out the longer ones.
fn Change.apply(self, edit board: Board) {
  spec before = old board
  spec is_replaced = self is :open_file(_) or (self is :clear_sample and before.is_sample)

  claim fails == promises.is_refused(self, before)
  claim if fails { identical(board, before) }
  claim if succeeds { promises.saves_to_no_gone_card(self, before, board) }

  claim is_replaced or promises.keeps_builders(self, before, board)
  claim is_replaced or promises.keeps_ticks(self, before, board)
  claim is_replaced or promises.keeps_reservations(self, before, board)
  claim is_replaced or promises.keeps_confirmed_pairs(self, before, board)
  claim is_replaced or promises.keeps_cards_in_building(self, before, board)
  claim is_replaced or promises.keeps_people(before, board)

  claim fails or self is :open_file(_) or promises.asks_before_review(self, before, board)
  claim if succeeds { promises.saves_the_answer(self, board) }

  // No id comes to stand for two things, and a real board never comes to be the sample.
  claim if before.repeats_no_id() { board.repeats_no_id() }
  claim self is :open_file(_) or before.is_sample or not board.is_sample

  // Opening a file leaves just the board that's in it.
  claim if self is :open_file(file) {
    identical(board, Board { ..file.board, replacements: board.replacements })
  }

  // Clearing or replacing the board makes a new edition, and nothing else does.
  claim board.replacements == before.replacements + if is_replaced { 1 } else { 0 }

  if @is_for_a_gone_card(board) { fail ChangeRefusal.card_off_the_board }
  match self {
    :confirm(date, plan) => _ = days.confirm(edit board, date, plan)
    :take_back(date, plan) => days.take_back(edit board, date, plan)
    :save_card(opened, entry) => edits.save_card(edit board, opened, entry)
    :drag_card(move, stage) => drag_card(edit board, move, stage)
    :enter_review(answer, drop) => enter_review(edit board, answer, drop)
    :card(id, change) => if edit board.card(id) is some(card) { change.apply(edit card) }
    :merge_cards(merge, answer) => merge_cards(edit board, merge, answer)
    :save_person(opened, entry, today) => edits.save_person(edit board, opened, entry, today)
    :person(id, change) => if edit board.person(id) is some(person) { change.apply(edit person) }
    :clear_sample => if board.is_sample { board.replace_with(Board {}) }
    :open_file(file) => board.replace_with(file.board)
  }
}

// A card has gone if it was removed or merged away, or if Undo has taken it away altogether.
fn Change.is_for_a_gone_card(self, board: Board) -> Bool {
  match self {
    :drag_card(move, _) => not is_on_board(board, move.id)
    :enter_review(answer, _) => not is_on_board(board, answer.card)
    :card(id, _) => not is_on_board(board, id)
    // A form has all of its card, so it can put back one that Undo has taken away.
    :save_card(opened, _) => opened is some(it) and board.card(it.id)?.is_removed == true
    :merge_cards(_, _) => false  // A merge checks both of its cards, and has its own refusal.
    :confirm(_, _) | :take_back(_, _) | :save_person(_, _, _) | :person(_, _) => false
    :clear_sample | :open_file(_) => false
  }
}

fn is_on_board(board: Board, id: CardId) -> Bool { board.card(id)?.is_removed == false }

fn drag_card(edit board: Board, move: moves.Move<CardId>, stage: Stage) {
  // A card that was dragged within Review may have just been taken out of it by another tab.
  is_in_review = board.cards.any(card => card.id == move.id and card.is_in(:review))
  if stage == :review and not is_in_review { return }
  move.apply(edit board.cards, card => card.id)
  if edit board.card(move.id) is some(card) { card.stage = stage }
}

fn CardChange.apply(self, edit card: Card) {
  match self {
    :send_to(stage) => card.stage = stage
    :reserve(person) => card.reserved_reviewer = person
    :remove => card.is_removed = true
  }
}

fn PersonChange.apply(self, edit person: Person) {
  match self {
    :mark_away(date) => person.mark_away(date)
    :mark_back(date) => person.mark_back(date)
    :add_absence(absence) => if not person.absences.has(absence) { person.absences.push(absence) }
    :cancel_absence(absence) => person.absences.retain(other => other != absence)
    :leave => person.has_left = true
    :come_back => person.has_left = false
  }
}
