// The small changes that lead from one plan to another.
import ./cards { CardId }
import ./people { PersonId }
import ./plans { Plan }

pub type Move =
  | place(PersonId, CardId)
  | swap(PersonId, PersonId)
  | pair_up(PersonId, PersonId, CardId)

pub fn all_moves(people: [PersonId], cards: [CardId]) -> List<Move> {
  var moves = List<Move>()
  for at, one in people {
    for card in cards { moves.push(:place(one, card)) }
    for other in people[..at] {
      moves.push(:swap(one, other))
      for card in cards { moves.push(:pair_up(one, other, card)) }
    }
  }

  moves
}

pub fn Move.applied_to(self, take plan: Plan) -> Plan {
  match self {
    :place(person, card) => plan.place(person, card)
    :swap(one, other) => plan.swap(one, other)
    :pair_up(one, other, card) => pair_up(edit plan, [one, other], card)
  }

  plan
}

// Whoever was on the card takes the places that the pair came from.
fn pair_up(edit plan: Plan, pair: [PersonId], card: CardId) {
  for person in pair {
    if plan.is_on(person, card) { continue }
    match plan.crew(card).first_where(other => not pair.has(other)) {
      some(displaced) => plan.swap(person, displaced)
      none => plan.place(person, card)
    }
  }
}

// Whether it would move any of these people, or put a pair on a card of theirs.
pub fn Move.involves_any(self, people: [PersonId], plan: Plan) -> Bool {
  match self {
    :place(person, _) => people.has(person)
    :swap(one, other) => people.has(one) or people.has(other)
    :pair_up(one, other, card) => people.any(it => it == one or it == other or plan.is_on(it, card))
  }
}
