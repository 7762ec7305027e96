// The rules that a day's pairs have to keep, whether the planner or a person chose them.
import time { Date }
import ./anchors { choose_anchors, has_anchor }
import ./boards { Board }
import ./builders { has_built }
import ./cards { Card, CardId }
import ./people { Person, PersonId, shared_minutes }
import ./plans { Plan, Seat }
import ./reservations { is_reserved, reservation_holder }

// The facts that the rules go by. `Morning.new` gives the rules of the day, which every plan has to
// keep. The planner uses `strict_morning` (familiarity.stet), which adds to `familiar` and
// `anchors`.
pub data Morning {
  present: List<Person>,
  building: List<CardId>,
  ready: List<CardId>,
  // Each person who's in, on each open card that they could anchor. Those are the cards whose last
  // pair they were in. On a strict morning, any builder could also anchor a card in Building that
  // can't keep one of its last pair.
  familiar: List<Seat>,
  // The smallest plan that this morning allows: one familiar person on each card in Building that
  // has to have one. It shows that the rules can be kept, and gives the planner somewhere to start.
  anchors: Plan,
  // Each person who's in, on each open card that they're reserved to review and so can't build.
  reserved: List<Seat>,
  least_shared_minutes: Int,
}

pub fn Morning.new(board: Board, date: Date) -> Morning {
  claim result.allows(result.anchors)
  claim every seat: Seat {
    result.familiar.has(seat)
      == (result.is_open(seat.card)
        and result.is_present(seat.person)
        and board.was_in_last_pair(seat.person, seat.card, date))
  }

  claim every id: CardId {
    if result.is_open(id) {
      any card in board.cards { card.id == id and card.is_open() }
    }
  }

  // Whoever is reserved for a card hasn't built it, and so is never needed to anchor it.
  claim every seat in result.reserved {
    any card in board.cards {
      card.id == seat.card and not has_built(board, seat.person, card)
    }
  }

  claim every seat in result.anchors.seats { result.building.has(seat.card) }
  claim every card in result.building {
    yields_only_to_later_cards(board, date, result.anchors, result.familiar, card)
  }

  present = board.people.filter(person => person.is_available(date))
  building = board.cards.filter(card => card.is_in(:building)).map(card => card.id)
  ready = board.cards.filter(card => card.is_in(:ready)).map(card => card.id)
  familiar = familiar_seats(board, date, building + ready, present)
  reserved = reserved_seats(board, present)
  prove every seat in reserved { not familiar.has(seat) }
  Morning {
    present,
    building,
    ready,
    familiar,
    anchors: anchors_for(board, date, building, familiar),
    reserved,
    least_shared_minutes: board.settings.least_shared_hours * 60,
  }
}

fn reserved_seats(board: Board, present: [Person]) -> List<Seat> {
  claim every seat: Seat {
    result.has(seat)
      == (present.any(it => it.id == seat.person) and any card in board.cards {
        card.id == seat.card and card.is_open() and is_reserved(board, seat.person, card)
      })
  }

  board.cards.filter(card => card.is_open()).filter_map(card => {
    person = try reservation_holder(board, card)
    if present.any(it => it.id == person) { Seat { person, card: card.id } } else { none }
  })
}

fn familiar_seats(board: Board, date: Date, cards: [CardId], present: [Person]) -> List<Seat> {
  claim every seat: Seat {
    result.has(seat)
      == (cards.has(seat.card)
        and present.any(it => it.id == seat.person)
        and board.was_in_last_pair(seat.person, seat.card, date))
  }

  var seats = List<Seat>()
  for at, card in cards {
    invariant every seat: Seat {
      seats.has(seat)
        == (cards[..at].has(seat.card)
          and present.any(it => it.id == seat.person)
          and board.was_in_last_pair(seat.person, seat.card, date))
    }

    staying = board.last_pair(card, date).filter(id => present.any(it => it.id == id))
    seats.append(staying.map(person => Seat { person, card }))
  }

  seats
}

// A card that some plan could anchor goes without only if that plan lets down a later card.
pub spec fn yields_only_to_later_cards(
  board: Board,
  date: Date,
  anchors: Plan,
  familiar: [Seat],
  card: CardId,
) -> Bool {
  anchors.is_staffed(card) or board.last_build(card, date) is none or every rival: Plan {
    not has_anchor(rival, card, familiar) or any seat in anchors.seats {
      board.was_built_as_recently(seat.card, card, date)
        and not has_anchor(rival, seat.card, familiar)
    }
  }
}

fn anchors_for(board: Board, date: Date, cards: [CardId], familiar: [Seat]) -> Plan {
  claim anchors.is_only_anchors(result, familiar)
  claim every seat in result.seats { cards.has(seat.card) }
  claim every card in cards {
    yields_only_to_later_cards(board, date, result, familiar, card)
  }

  choose_anchors(latest_first(board, date, cards), familiar)
}

data Build { card: CardId, day: Int, position: Size }

// Someone who's wanted on two cards stays on the one that they built last. Ties go to the more
// urgent.
fn latest_first(board: Board, date: Date, cards: [CardId]) -> List<CardId> {
  claim every card in result { cards.has(card) }
  claim every card in cards { result.has(card) or board.last_build(card, date) is none }
  claim every later in 0..result.size {
    every earlier in 0..later {
      board.was_built_as_recently(result[earlier], result[later], date)
    }
  }

  var builds = List<Build>()
  for at, card in cards {
    invariant every build in builds {
      cards.has(build.card)
        and board.last_build(build.card, date) == build.position
        and build.day == board.sessions[build.position].day()
    }

    invariant every seen in cards[..at] {
      builds.any(it => it.card == seen) or board.last_build(seen, date) is none
    }

    position = board.last_build(card, date) else continue
    builds.push(Build { card, day: board.sessions[position].day(), position })
  }

  builds.sort_by(build => (-build.day, -build.position))
  builds.map(build => build.card)
}

pub fn Morning.is_present(self, id: PersonId) -> Bool { @present.any(person => person.id == id) }

pub fn Morning.is_open(self, card: CardId) -> Bool { @building.has(card) or @ready.has(card) }

pub fn Morning.can_pair(self, one: PersonId, other: PersonId) -> Bool {
  first = @present.first_where(person => person.id == one) else return false
  second = @present.first_where(person => person.id == other) else return false
  shared_minutes(first, second) >= @least_shared_minutes
}

// No allowed plan has more pairs than this, with or without the reservations. It may have fewer, as
// when hours don't overlap.
pub fn Morning.ceiling_on_pairs(self) -> Int {
  // Each pair takes two people, and a card of its own.
  most = min(@present.size / 2, @building.size + @ready.size)

  // Each anchored card takes one person, and every pair then needs at least one of the rest.
  min(most, @present.size - @anchors.seats.size)
}

pub fn Morning.allows(self, plan: Plan) -> Bool {
  @keeps_reservations(plan) and @allows_but_for_reservations(plan)
}

pub fn Morning.keeps_reservations(self, plan: Plan) -> Bool {
  @reserved.all(seat => not plan.seats.has(seat))
}

pub fn Morning.allows_but_for_reservations(self, plan: Plan) -> Bool {
  plan.seats.all(seat => @is_present(seat.person) and @is_open(seat.card))
    and has_no_trios(plan)
    and @shares_enough_hours(plan)
    and @keeps_continuity(plan)
}

fn has_no_trios(plan: Plan) -> Bool {
  plan.seats.all(seat => plan.seats.count(other => other.card == seat.card) <= 2)
}

pub fn Morning.shares_enough_hours(self, plan: Plan) -> Bool {
  plan.seats.all(one => plan.seats.all(other => {
    one.card != other.card or one.person == other.person or @can_pair(one.person, other.person)
  }))
}

// A card continues if it's still in Building, or if it was put back in Ready and is taken up again.
pub fn Morning.keeps_continuity(self, plan: Plan) -> Bool {
  @anchors.seats.all(seat => has_anchor(plan, seat.card, @familiar)) and @familiar.all(seat => {
    is_taken_up = @ready.has(seat.card) and plan.is_staffed(seat.card)
    not is_taken_up or has_anchor(plan, seat.card, @familiar)
  })
}

// What `allows` means for the people and the cards on the board itself. continuity.stet has the
// rest.
pub proof fn allowed_plans_keep_the_rules(board: Board, date: Date, plan: Plan) {
  require Morning(board, date).allows(plan)

  // Nobody is counted on who has left, is on holiday or doesn't work that day.
  claim every seat in plan.seats {
    any person in board.people {
      person.id == seat.person
        and not person.has_left
        and person.weekdays.has(date.weekday())
        and every absence in person.absences { not (absence.first <= date <= absence.last) }
    }
  }

  // A card has at most two people, who share enough hours.
  claim every card: CardId { plan.seats.count(seat => seat.card == card) <= 2 }
  claim every one in plan.seats {
    every other in plan.seats {
      if one.card == other.card and one.person != other.person {
        any first in board.people {
          any second in board.people {
            overlap =
              min(first.hours.to, second.hours.to) - max(first.hours.from, second.hours.from)
            first.id == one.person
              and second.id == other.person
              and overlap >= board.settings.least_shared_hours * 60
          }
        }
      }
    }
  }

  // Nobody builds a card that's in review, done or removed.
  claim every seat in plan.seats {
    any card in board.cards {
      card.id == seat.card and not card.is_removed and card.stage is :ready | :building
    }
  }

  prove Morning(board, date).allows_but_for_reservations(plan)
  prove every seat in plan.seats { Morning(board, date).is_open(seat.card) }
}

// Nobody builds a card while they're reserved to review it.
pub proof fn allowed_plans_keep_reservations(board: Board, date: Date, plan: Plan, card: Card) {
  require Morning(board, date).allows(plan)
  require board.cards.has(card) and card.is_open()
  claim every seat in plan.seats {
    seat.card != card.id or not is_reserved(board, seat.person, card)
  }

  morning = Morning(board, date)
  prove every seat in plan.seats {
    morning.is_present(seat.person) and not morning.reserved.has(seat)
  }
}
