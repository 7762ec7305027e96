// The rules that a day's pairs have to keep, whether the planner or a person chose them.
import time { Date }
import ./boards { Board }
import ./cards { CardId }
import ./people { Person, PersonId, shared_minutes }
import ./plans { Plan }

// The facts that the rules go by.
pub data Morning {
  present: List<Person>,
  building: List<CardId>,
  ready: List<CardId>,
  yesterday: Plan,
  least_shared_minutes: Int,
}

pub fn Morning.new(board: Board, date: Date) -> Morning {
  Morning {
    present: board.people.filter(person => person.is_available(date)),
    building: board.cards.filter(card => card.is_in(:building)).map(card => card.id),
    ready: board.cards.filter(card => card.is_in(:ready)).map(card => card.id),
    yesterday: board.session_before(date)?.plan else Plan(),
    least_shared_minutes: board.settings.least_shared_hours * 60,
  }
}

pub fn Morning.is_present(self, id: PersonId) -> Bool { @present.any(person => person.id == id) }

pub fn Morning.is_open(self, card: CardId) -> Bool { @building.has(card) or @ready.has(card) }

pub fn Morning.can_pair(self, one: PersonId, other: PersonId) -> Bool {
  first = @present.first_where(person => person.id == one) else return false
  second = @present.first_where(person => person.id == other) else return false
  shared_minutes(first, second) >= @least_shared_minutes
}

pub fn Morning.allows(self, plan: Plan) -> Bool {
  plan.seats.all(seat => @is_present(seat.person) and @is_open(seat.card))
    and has_no_trios(plan)
    and @shares_enough_hours(plan)
    and @keeps_continuity(plan)
}

fn has_no_trios(plan: Plan) -> Bool {
  plan.seats.all(seat => plan.seats.count(other => other.card == seat.card) <= 2)
}

pub fn Morning.shares_enough_hours(self, plan: Plan) -> Bool {
  plan.seats.all(one => plan.seats.all(other => {
    one.card != other.card or one.person == other.person or @can_pair(one.person, other.person)
  }))
}

// A card continues if it's still in Building, or if it was put back in Ready and is taken up again.
pub fn Morning.keeps_continuity(self, plan: Plan) -> Bool {
  @yesterday.seats.all(seat => {
    continues = @building.has(seat.card) or plan.is_staffed(seat.card)
    not (continues and @is_present(seat.person)) or @has_anchor(plan, seat.card)
  })
}

// An anchor is someone who stays on a card from yesterday.
fn Morning.has_anchor(self, plan: Plan, card: CardId) -> Bool {
  plan.seats.any(seat => seat.card == card and @yesterday.seats.has(seat))
}

// The least that the rules allow, which is one person on each continuing card. It shows that they
// can be kept on any morning, and gives the planner somewhere to start.
pub fn Morning.anchors(self) -> Plan {
  claim @allows(result)

  var plan = Plan()
  for at, seat in @yesterday.seats {
    invariant every kept in plan.seats {
      @yesterday.seats[..at].has(kept) and @building.has(kept.card) and @is_present(kept.person)
    }

    invariant every card: CardId { plan.seats.count(kept => kept.card == card) <= 1 }
    invariant every seen in @yesterday.seats[..at] {
      if @building.has(seen.card) and @is_present(seen.person) { plan.is_staffed(seen.card) }
    }

    if @building.has(seat.card) and @is_present(seat.person) and not plan.is_staffed(seat.card) {
      plan.place(seat.person, seat.card)
    }
  }

  plan
}

// What `allows` means for the people and the cards on the board itself.
pub proof fn allowed_plans_keep_the_rules(board: Board, date: Date, plan: Plan) {
  require Morning(board, date).allows(plan)

  // Every continuing card keeps one of yesterday's pair whenever either is available.
  claim if board.session_before(date) is some(yesterday) {
    every card in board.cards {
      every person in board.people {
        if card.is_in(:building)
            and person.is_available(date)
            and yesterday.plan.is_on(person.id, card.id) {
          any seat in plan.seats {
            seat.card == card.id and yesterday.plan.is_on(seat.person, card.id)
          }
        }
      }
    }
  }

  // Nobody is counted on who has left, is on holiday or doesn't work that day.
  claim every seat in plan.seats {
    any person in board.people {
      person.id == seat.person
        and not person.has_left
        and person.weekdays.has(date.weekday())
        and every absence in person.absences { not (absence.first <= date <= absence.last) }
    }
  }

  // Nobody builds a card that's in review, done or removed.
  claim every seat in plan.seats {
    any card in board.cards {
      card.id == seat.card and not card.is_removed and card.stage is :ready | :building
    }
  }
}
