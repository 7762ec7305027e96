// Describes a plan card by card, with what each pair stands to gain.
import time { Date }
import ./boards { Board }
import ./builders { has_built }
import ./cards { Card, CardId, Part }
import ./knowledge { Knowledge }
import ./people { Person }
import ./plans { Plan }
import ./rotation { Rotation }

pub type Role = stays | joins | returns | starts

pub data Member { person: Person, role: Role }

pub type Note =
  | spreads(part: Text, teacher: Text, learner: Text)  // The teacher is the only one who knows it.
  | teaches(part: Text, teacher: Text, learner: Text)
  | unfamiliar(part: Text)
  | first_time_together
  | last_together(days_ago: Int)

pub data Pairing { card: Card, members: List<Member>, notes: List<Note> }

// The board is as it was before the plan was confirmed.
pub fn describe(board: Board, date: Date, plan: Plan) -> List<Pairing> {
  claim shows_just(result, board, plan)

  knowledge = Knowledge(board, date)
  rotation = Rotation(board, date)
  staffed = board.cards.filter(card => plan.is_staffed(card.id))
  in_order = staffed.sorted_by(card => card.stage == :ready)
  pairings = in_order.map(card => {
    crew = board.people.filter(person => plan.is_on(person.id, card.id))
    members = members_of(board, date, card, crew)
    Pairing { card, members, notes: notes_on(board, date, card, crew, knowledge, rotation) }
  })

  prove pairings.map(pairing => pairing.card) == in_order
  pairings
}

fn members_of(board: Board, date: Date, card: Card, crew: [Person]) -> List<Member> {
  claim is_permutation(result.map(member => member.person), crew)

  var members = crew.map(person => Member { person, role: role_of(board, date, person, card) })
  spec unsorted = members
  prove unsorted.map(member => member.person) == crew
  members.sort_by(member => Int(member.role))
  members
}

fn notes_on(
  board: Board,
  date: Date,
  card: Card,
  crew: [Person],
  knowledge: Knowledge,
  rotation: Rotation,
) -> List<Note> {
  var notes = board.parts_of(card).filter_map(part => note_on_part(knowledge, part, crew))
  if crew is [one, other] {
    notes.push(match rotation.days_together(one.id, other.id).last() {
      some(day) => :last_together(time.days_between(day, date))
      none => :first_time_together
    })
  }

  notes
}

// Each of the plan's cards is there once, with each of its people once, and there's nothing else.
pub spec fn shows_just(pairings: [Pairing], board: Board, plan: Plan) -> Bool {
  staffed = board.cards.filter(card => plan.is_staffed(card.id))
  is_permutation(pairings.map(pairing => pairing.card), staffed) and every pairing in pairings {
    crew = board.people.filter(person => plan.is_on(person.id, pairing.card.id))
    is_permutation(pairing.members.map(member => member.person), crew)
  }
}

// What that means for someone who looks for their name on the screen.
pub proof fn everyone_is_shown_where_they_are(pairings: [Pairing], board: Board, plan: Plan) {
  require shows_just(pairings, board, plan)
  claim every person in board.people {
    every card in board.cards {
      plan.is_on(person.id, card.id) == any pairing in pairings {
        pairing.card == card and any member in pairing.members { member.person == person }
      }
    }
  }

  // Nobody is shown in two pairs at once.
  claim if board.cards.all_distinct(card => card.id) {
    every later in 0..pairings.size {
      every earlier in 0..later {
        every one in pairings[earlier].members {
          every other in pairings[later].members { one.person.id != other.person.id }
        }
      }
    }
  }

  staffed = board.cards.filter(card => plan.is_staffed(card.id))
  shown = pairings.map(pairing => pairing.card)
  permutation_distinct(shown, staffed, card => card.id)
  prove if board.cards.all_distinct(card => card.id) { shown.all_distinct(card => card.id) }
  prove every pairing in pairings {
    every member in pairing.members { plan.is_on(member.person.id, pairing.card.id) }
  }
}

// One of a card's last pair who's in, when neither of them is on it, and the card that they're on.
pub data Withheld { card: Card, person: Person, kept_by: CardId? }

pub fn withheld(board: Board, date: Date, plan: Plan) -> List<Withheld> {
  claim every it in result {
    board.cards.has(it.card)
      and it.card.is_in(:building)
      and goes_without(board, date, plan, it.card.id, it.person)
      and it.kept_by == plan.card_of(it.person.id)
  }

  claim every card in board.cards {
    every person in board.people {
      if card.is_in(:building) and goes_without(board, date, plan, card.id, person) {
        any it in result { it.card == card and it.person == person }
      }
    }
  }

  var found = List<Withheld>()
  for card in board.cards {
    if not card.is_in(:building) { continue }
    for person in missed_by(board, date, plan, card.id) {
      found.push(Withheld { card, person, kept_by: plan.card_of(person.id) })
    }
  }

  found
}

spec fn goes_without(board: Board, date: Date, plan: Plan, card: CardId, person: Person) -> Bool {
  board.people.has(person)
    and person.is_available(date)
    and board.was_in_last_pair(person.id, card, date)
    and every seat in plan.seats {
      seat.card != card or not board.was_in_last_pair(seat.person, card, date)
    }
}

fn missed_by(board: Board, date: Date, plan: Plan, card: CardId) -> List<Person> {
  claim every person: Person {
    result.has(person) == goes_without(board, date, plan, card, person)
  }

  pair = board.last_pair(card, date)
  if pair.any(person => plan.is_on(person, card)) { return [] }
  board.people.filter(person => pair.has(person.id) and person.is_available(date))
}

fn role_of(board: Board, date: Date, person: Person, card: Card) -> Role {
  if board.last_pair(card.id, date).has(person.id) { return :stays }
  if board.last_session_on(date)?.as_merged.is_on(person.id, card.id) == true { return :stays }
  if has_built(board, person.id, card) { return :returns }
  if board.people.any(other => has_built(board, other.id, card)) { :joins } else { :starts }
}

fn note_on_part(knowledge: Knowledge, part: Part, crew: [Person]) -> Note? {
  teacher =
    crew.first_where(it => knowledge.knows(it.id, part.id)) else return :unfamiliar(part.name)
  learner = try crew.first_where(it => not knowledge.knows(it.id, part.id))
  if knowledge.holders(part.id).size == 1 {
    :spreads(part.name, teacher.name, learner.name)
  } else {
    :teaches(part.name, teacher.name, learner.name)
  }
}
