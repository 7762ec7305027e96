// Small boards with random pasts, to compare the rules with the slow model on Monday the eighth.
import random
import ./boards { Board, Session }
import ./cards { Card, CardId, Stage }
import ./fixtures { march }
import ./people { Hours, Person, PersonId }
import ./plans { Plan }

pub const card_ids: List<CardId> = [CardId(0), CardId(1), CardId(2), CardId(3)]

// Four people whose hours don't all overlap, after a few sessions of any shape, saved in any order.
pub fn tangled_board(seed: Int) -> Board {
  var rng = random.new(u16(seed)), board = Board {}
  for id in 0..4 {
    from = 60 * [6, 9, 9, 12][rng.below(4)]
    var person = Person { id: PersonId(id), name: "P{id}", hours: Hours { from, to: from + 480 } }
    if rng.below(5) == 0 { person.mark_away(march(8)) }
    board.people.push(person)
  }

  for id in card_ids {
    stage = [Stage.ready, :building, :building, :building, :building, :review][rng.below(6)]
    board.cards.push(Card { id, title: "", stage, is_removed: rng.below(12) == 0 })
  }

  for _ in 0..rng.below(6) {
    var plan = Plan()
    for person in board.people {
      card = card_ids.get(rng.below(6)) else continue
      if plan.crew(card).size < 2 { plan.place(person.id, card) }
    }

    board.sessions.push(Session(march([4, 5, 5, 6, 8, 9][rng.below(6)]), plan))
  }

  board
}

// Enough people are ticked that most of its cards are short of reviewers.
pub fn board_short_of_reviewers(seed: Int) -> Board {
  var board = tangled_board(seed), rng = random.new(u16(seed + 1))
  for edit card in board.cards {
    card.ticked_builders = board.people.map(it => it.id).filter(_ => rng.below(3) == 0)
  }

  board
}

// Half of its cards have a reservation, and many of those are void.
pub fn board_with_reservations(seed: Int) -> Board {
  var board = if seed % 2 == 0 { tangled_board(seed) } else { board_short_of_reviewers(seed) }
  var rng = random.new(u16(seed + 2))
  for edit card in board.cards { card.reserved_reviewer = board.people.get(rng.below(8))?.id }
  board
}
