// A card's reviewer can be reserved, which keeps them from building it. The truth comes first, so
// the reservation is void while they couldn't review it anyway.
import ./boards { Board }
import ./builders { has_built }
import ./cards { Card }
import ./people { PersonId }
import ./reviews { could_review }

pub type Standing = holds | has_left | has_built

pub data Reservation { person: PersonId, standing: Standing }

pub spec fn is_reserved(board: Board, person: PersonId, card: Card) -> Bool {
  card.reserved_reviewer == person and could_review(board, person, card)
}

pub fn reservation(board: Board, card: Card) -> Reservation? {
  claim result?.person == card.reserved_reviewer
  claim if result is some(it) {
    (it.standing == :holds) == is_reserved(board, it.person, card)
      and (it.standing == :has_built) == has_built(board, it.person, card)
  }

  person = try card.reserved_reviewer
  standing: Standing = if has_built(board, person, card) {
    :has_built
  } else if board.people.any(it => it.id == person and not it.has_left) {
    :holds
  } else {
    :has_left
  }

  Reservation { person, standing }
}

// Who's reserved for the card, unless that's void. A void reservation binds nothing, so the rules
// go by this and not by the card's own field.
pub fn reservation_holder(board: Board, card: Card) -> PersonId? {
  claim every person: PersonId { (result == person) == is_reserved(board, person, card) }

  found = try reservation(board, card)
  if found.standing == :holds { found.person } else { none }
}
