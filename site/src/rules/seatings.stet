// Finds the very best plan for a small team. Both the rules and the ratings go card by card, so for
// each set of people it's enough to keep the best way of seating them on the cards so far.
import ./cards { CardId }
import ./merit { Merit, Rating }
import ./mornings { Morning }
import ./plans { Plan, Seat }

// Each further person more than doubles the work.
pub const max_people = 12

// `people` has a bit for the position in `Morning.present` of each person who's seated.
data Seating { people: Int = 0, seats: List<Seat> = [], rating: Rating = Rating {} }

pub fn best_plan(morning: Morning, merit: Merit) -> Plan {
  require morning.present.size <= max_people

  var best: List<Seating> = [Seating {}]
  for card in merit.queue {
    best = extended(best, crews_for(card, morning, merit), morning.present.size)
  }

  plan_with(best.max_by(seating => seating.rating)?.seats else [])
}

// The best way to seat each set of people, once one of these crews has been added.
fn extended(seatings: [Seating], crews: [Seating], team_size: Int) -> List<Seating> {
  var best: List<Seating?> = List.filled(1 << team_size, none)
  for seating in seatings {
    for crew in crews {
      if (seating.people & crew.people) != 0 { continue }
      (people, rating) = (seating.people | crew.people, seating.rating.plus(crew.rating))
      if best[people] is some(rival) and rival.rating >= rating { continue }
      best[people] = Seating { people, seats: seating.seats + crew.seats, rating }
    }
  }

  best.filter_map(seating => seating)
}

// Whichever of nobody, each person and each pair the rules allow on this card.
fn crews_for(card: CardId, morning: Morning, merit: Merit) -> List<Seating> {
  var crews: List<Seating> = [Seating {}]
  for at, person in morning.present {
    for crew in crews.filter(it => it.seats.size < 2) {
      seats = crew.seats + [Seat { person: person.id, card }]
      crews.push(Seating {
        people: crew.people | (1 << at),
        seats,
        rating: merit.rate(plan_with(seats)),
      })
    }
  }

  anchors = plan_with(morning.anchors.seats.filter(seat => seat.card == card))
  this_card = Morning { ..morning, anchors }
  crews.filter(crew => this_card.allows(plan_with(crew.seats)))
}

fn plan_with(seats: [Seat]) -> Plan {
  var plan = Plan()
  for seat in seats { plan.place(seat.person, seat.card) }
  plan
}
