// What the page promises its users about every change to the board. `Change.apply` claims each of
// these, and they're kept apart from the code that they check.
import ./boards { Board }
import ./builders { BuildersAnswer, has_built, has_tick }
import ./cards { Card, CardId }
import ./changes { Change }
import ./mornings { Morning }
import ./people { PersonId }

// A change is refused just in these cases.
pub spec fn is_refused(change: Change, board: Board) -> Bool {
  match change {
    :merge_cards(merge, some(answer)) => not merge.is_possible(board) or answer.card != merge.gone
    :merge_cards(merge, none) => not merge.is_possible(board)
      or (board.card(merge.kept)?.stage == :review and board.card(merge.gone)?.stage != :review)
    // A form has all of its card, so it can put back one that Undo has taken away.
    :save_card(some(opened), _) => board.card(opened.id)?.is_removed == true
    else => subject(change) is some(id) and board.card(id)?.is_removed != false
  }
}

// Nothing is saved to a card that's off the board, where nobody would see it.
pub spec fn saves_to_no_gone_card(change: Change, before: Board, after: Board) -> Bool {
  if subject(change) is some(id) {
    before.card(id)?.is_removed != true and after.card(id) is not none
  }
}

// No card is dropped, and none forgets a builder.
pub spec fn keeps_builders(change: Change, before: Board, after: Board) -> Bool {
  every card in before.cards {
    any now in after.cards {
      now.id == card.id and every person: PersonId {
        if has_built(before, person, card) {
          has_built(after, person, now) or may_forget(change, before, person, card)
        }
      }
    }
  }
}

// The only changes after which someone may no longer count as having built a card.
spec fn may_forget(change: Change, before: Board, person: PersonId, card: Card) -> Bool {
  match change {
    :take_back(_, plan) => not card.is_in(:review)
      and not has_tick(card, person)
      and any session in before.sessions {
        session.as_confirmed() == plan and session.as_merged.is_on(person, card.id)
      }
    :merge_cards(merge, _) => merge.gone == card.id  // They pass to the card that stays.
    else => unticks(change, person, card.id)
  }
}

// Whoever has a tick on a card keeps it until they're unticked there.
pub spec fn keeps_ticks(change: Change, before: Board, after: Board) -> Bool {
  every card in before.cards {
    any now in after.cards {
      now.id == card.id and every person: PersonId {
        if has_tick(card, person) { has_tick(now, person) or unticks(change, person, card.id) }
      }
    }
  }
}

// A reservation outlasts absences, ticks and moves from stage to stage.
pub spec fn keeps_reservations(change: Change, before: Board, after: Board) -> Bool {
  every card in before.cards {
    any now in after.cards {
      now.id == card.id
        and (now.reserved_reviewer == card.reserved_reviewer
          or may_reserve(change, before, card, now.reserved_reviewer))
    }
  }
}

// The only changes that reserve a card's reviewer, change them or release them.
pub spec fn may_reserve(change: Change, before: Board, card: Card, reviewer: PersonId?) -> Bool {
  match change {
    :save_card(some(opened), entry) => opened.id == card.id
      and entry.reviewer != opened.shown.reviewer
      and entry.reviewer == reviewer
    :card(id, :reserve(person)) => id == card.id and reviewer == person
    :merge_cards(merge, _) => merge.kept == card.id
      and card.reserved_reviewer is none
      and reviewer == before.card(merge.gone)?.reserved_reviewer
    else => false
  }
}

// Confirmed pairs stay as they were, and any new ones keep the rules.
pub spec fn keeps_confirmed_pairs(change: Change, before: Board, after: Board) -> Bool {
  match change {
    :confirm(date, plan) if Morning(before, date).allows(plan) => after.sessions.size
        == before.sessions.size + 1
      and after.sessions[..before.sessions.size] == before.sessions
      and after.sessions.last()?.as_merged == plan
    :take_back(_, _) => every session in after.sessions { before.sessions.has(session) }
    :merge_cards(_, _) => after.sessions.size == before.sessions.size
      and every at in 0..before.sessions.size {
        after.sessions[at].as_confirmed() == before.sessions[at].as_confirmed()
      }
    else => after.sessions == before.sessions
  }
}

// Only moving or merging a card by hand can stop it from continuing, unless the pairs that are
// taken back were the last to build it.
pub spec fn keeps_cards_in_building(change: Change, before: Board, after: Board) -> Bool {
  every card in before.cards {
    not card.is_in(:building)
      or after.cards.any(now => now.id == card.id and now.is_in(:building))
      or may_halt(change, after, card.id)
  }
}

spec fn may_halt(change: Change, after: Board, card: CardId) -> Bool {
  match change {
    :drag_card(move, _) => move.id == card
    :enter_review(answer, _) => answer.card == card
    :card(id, :send_to(_) | :remove) => id == card
    :merge_cards(merge, _) => merge.gone == card
    :take_back(date, _) => every session in after.sessions {
      session.date <= date or not session.as_merged.is_staffed(card)
    }
    else => false
  }
}

// Nobody is dropped, so nobody's record can pass to someone else.
pub spec fn keeps_people(before: Board, after: Board) -> Bool {
  every person in before.people { after.people.any(now => now.id == person.id) }
}

// No work enters Review without the team saying who built it, on its own card or on another.
pub spec fn asks_before_review(change: Change, before: Board, after: Board) -> Bool {
  every now in after.cards {
    every id: CardId {
      has_its_work = id == now.id or (successor(change, id) == now.id and before.repeats_no_id())
      if now.is_in(:review) and has_its_work {
        answer_in(change)?.card == id
          or any card in before.cards { card.id == id and card.is_in(:review) }
      }
    }
  }
}

// Whoever they tick then has a tick on the card that has the work, and counts as having built it.
pub spec fn saves_the_answer(change: Change, after: Board) -> Bool {
  if answer_in(change) is some(answer) {
    after.card(successor(change, answer.card)) is some(card)
      and (card.stage == :review or change is :merge_cards(_, _))
      and answer.is_kept_on(card, after)
  }
}

// The rest are the terms that several of the promises use.

// The one card that a change is for, unless it adds a new one.
spec fn subject(change: Change) -> CardId? {
  match change {
    :save_card(opened, _) => opened?.id
    :drag_card(move, _) => move.id
    :enter_review(answer, _) => answer.card
    :card(id, _) => id
    :merge_cards(merge, _) => merge.kept
    :confirm(_, _) | :take_back(_, _) | :save_person(_, _, _) | :person(_, _) => none
    :clear_sample | :open_file(_) => none
  }
}

// What the team said when they were asked who built a card, if the change comes with that.
spec fn answer_in(change: Change) -> BuildersAnswer? {
  match change {
    :enter_review(answer, _) => answer
    :merge_cards(_, answer) => answer
    else => none
  }
}

// The card that has this one's work after the change.
pub spec fn successor(change: Change, card: CardId) -> CardId {
  if change is :merge_cards(merge, _) and merge.gone == card { merge.kept } else { card }
}

pub spec fn unticks(change: Change, person: PersonId, card: CardId) -> Bool {
  match change {
    :save_card(opened, entry) => opened?.id == card and entry.ticks.get(person) == false
    else => answer_in(change) is some(answer)
      and answer.card == card
      and answer.ticks.get(person) == false
  }
}
