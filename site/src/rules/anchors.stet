// An anchor is someone on a card who's familiar with it, such as one of its last pair. One person
// may be familiar with several cards, so this works out which cards can all have an anchor at once.
import ./cards { CardId }
import ./people { PersonId }
import ./plans { Plan, Seat }

// Here and below, `familiar` has a seat for each person who could be a card's anchor.
pub fn has_anchor(plan: Plan, card: CardId, familiar: [Seat]) -> Bool {
  plan.seats.any(seat => seat.card == card and familiar.has(seat))
}

// Whether everyone in the plan is an anchor, and has their card to themselves.
pub spec fn is_only_anchors(plan: Plan, familiar: [Seat]) -> Bool {
  every seat in plan.seats {
    familiar.has(seat) and every other in plan.seats { other.card != seat.card or other == seat }
  }
}

// Whether any plan at all that anchors this card has to leave one of the others without an anchor.
pub spec fn is_crowded_out(card: CardId, others: [CardId], familiar: [Seat]) -> Bool {
  every plan: Plan {
    not has_anchor(plan, card, familiar)
      or any other in others { not has_anchor(plan, other, familiar) }
  }
}

// Gives each card an anchor, unless that would cost an earlier card its own.
pub fn choose_anchors(cards: [CardId], familiar: [Seat]) -> Plan {
  claim is_only_anchors(result, familiar)
  claim every seat in result.seats { cards.has(seat.card) }
  claim every at in 0..cards.size {
    result.is_staffed(cards[at])
      or is_crowded_out(cards[at], cards[..at].filter(card => result.is_staffed(card)), familiar)
  }

  var plan = Plan()
  for at, card in cards {
    invariant every it: CardId { not plan.is_staffed(it) or cards[..at].has(it) }

    // Each card so far has an anchor, or couldn't have had one.
    invariant every done in 0..at {
      plan.is_staffed(cards[done])
        or is_crowded_out(cards[done], cards[..done].filter(it => plan.is_staffed(it)), familiar)
    }

    if plan.is_staffed(card) { continue }
    var asked = List<PersonId>()
    if with_anchor(plan, card, familiar, edit asked) is some(larger) {
      plan = larger
    } else {
      proof too_few_people(
        plan,
        card,
        cards[..at].filter(it => plan.is_staffed(it)),
        familiar,
        asked,
      )
    }
  }

  plan
}

// Puts someone on a card that has nobody. If that takes them off another card, it needs a new
// anchor in turn. Nobody is asked twice, and if this fails, those who were asked show why it had
// to.
fn with_anchor(plan: Plan, card: CardId, familiar: [Seat], edit asked: List<PersonId>) -> Plan? {
  proved require is_only_anchors(plan, familiar) and not plan.is_staffed(card)
  claim if result is some(larger) {
    is_only_anchors(larger, familiar) and every other: CardId {
      larger.is_staffed(other) == (other == card or plan.is_staffed(other))
    }
  }

  claim every person in old asked { asked.has(person) }
  claim if result is none {
    asked_everyone(card, familiar, asked) and every person in asked {
      (old asked).has(person) or is_needed(plan, person, familiar, asked)
    }
  }

  for at, seat in familiar {
    invariant asked_everyone(card, familiar[..at], asked)
    invariant every person in asked {
      (old asked).has(person) or is_needed(plan, person, familiar, asked)
    }

    if seat.card != card or asked.has(seat.person) { continue }
    asked.push(seat.person)
    var moved = copy plan
    moved.place(seat.person, card)
    vacated = plan.card_of(seat.person) else return moved
    if with_anchor(moved, vacated, familiar, edit asked) is some(larger) { return larger }
  }

  none
}

spec fn asked_everyone(card: CardId, familiar: [Seat], asked: [PersonId]) -> Bool {
  every seat in familiar { seat.card != card or asked.has(seat.person) }
}

// Whether they anchor a card, and all who could replace them there have been asked too.
spec fn is_needed(plan: Plan, person: PersonId, familiar: [Seat], asked: [PersonId]) -> Bool {
  any seat in plan.seats {
    seat.person == person and asked_everyone(seat.card, familiar, asked)
  }
}

// The cards that rely on the people who were asked outnumber them by one.
proof fn too_few_people(
  plan: Plan,
  card: CardId,
  others: [CardId],
  familiar: [Seat],
  asked: [PersonId],
) {
  require is_only_anchors(plan, familiar) and not plan.is_staffed(card)
  require every seat in plan.seats { others.has(seat.card) }
  require asked_everyone(card, familiar, asked)
  require every person in asked { is_needed(plan, person, familiar, asked) }
  claim is_crowded_out(card, others, familiar)

  needed = plan.seats.filter(seat => asked.has(seat.person))
  cards = needed.map(seat => seat.card) + [card]
  people = needed.map(seat => seat.person)
  prove every it in cards { asked_everyone(it, familiar, people) }
  prove every rival: Plan {
    not (every it in cards { has_anchor(rival, it, familiar) })
  } by {
    if cards.all(it => has_anchor(rival, it, familiar)) {
      one_person_each(rival, cards, people, familiar)
    }
  }
}

proof fn one_person_each(plan: Plan, cards: [CardId], people: [PersonId], familiar: [Seat]) {
  require cards.all_distinct(card => card)
  require every card in cards {
    has_anchor(plan, card, familiar) and asked_everyone(card, familiar, people)
  }

  claim cards.size <= people.size

  pigeonhole(cards, card => anchor_of(plan, card, familiar), people)
}

spec fn anchor_of(plan: Plan, card: CardId, familiar: [Seat]) -> PersonId {
  plan.seats.first_where(seat => seat.card == card and familiar.has(seat))?.person else PersonId(0)
}
