// A plan says who builds which card. The people on one card are a pair, or else one works alone.
import json { Json }
import ./cards { CardId }
import ./people { PersonId }

pub data Seat is Json { person: PersonId, card: CardId }

pub type Plan { pub readonly seats: List<Seat> }
  // Nobody is in two pairs at once.
  // allow(slow-guard): A plan has no more seats than a team has people.
  claim every later in 0..@seats.size {
    every earlier in 0..later { @seats[earlier].person != @seats[later].person }
  }

pub Plan is Json

pub fn Plan.new() -> Plan { Plan { seats: [] } }

pub fn Plan.is_on(self, person: PersonId, card: CardId) -> Bool {
  @seats.has(Seat { person, card })
}

pub fn Plan.is_staffed(self, card: CardId) -> Bool { @seats.any(seat => seat.card == card) }

pub fn Plan.card_of(self, person: PersonId) -> CardId? {
  @seats.first_where(seat => seat.person == person)?.card
}

pub fn Plan.crew(self, card: CardId) -> List<PersonId> {
  claim every person in result { @is_on(person, card) }
  claim every seat in @seats { result.has(seat.person) == (seat.card == card) }

  @seats.filter(seat => seat.card == card).map(seat => seat.person)
}

// Moves someone to a card, or with none leaves them free. Nobody else moves.
pub fn Plan.place(edit self, person: PersonId, card: CardId?) {
  claim every seat: Seat {
    @seats.has(seat) == if seat.person == person { card == seat.card } else { old @seats.has(seat) }
  }

  @seats.retain(seat => seat.person != person)
  if card is some(id) { @seats.push(Seat { person, card: id }) }
}

pub fn Plan.move_crew(edit self, from: CardId, to: CardId) {
  claim every seat: Seat {
    @seats.has(seat)
      == ((seat.card != from and old @seats.has(seat))
        or (seat.card == to and old @is_on(seat.person, from)))
  }

  for person in @crew(from) { @place(person, to) }
}

pub fn Plan.swap(edit self, one: PersonId, other: PersonId) {
  (ones_card, others_card) = (@card_of(one), @card_of(other))
  @place(one, others_card)
  @place(other, ones_card)
}
