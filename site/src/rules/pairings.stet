// Describes a plan card by card, with what each pair stands to gain.
import time { Date }
import ./boards { Board }
import ./cards { Card, Part }
import ./knowledge { Knowledge }
import ./people { Person }
import ./plans { Plan }
import ./rotation { Rotation }

pub type Role = stays | joins | returns | starts

pub data Member { person: Person, role: Role }

pub type Note =
  | spreads(part: Text, teacher: Text, learner: Text)  // The teacher is the only one who knows it.
  | teaches(part: Text, teacher: Text, learner: Text)
  | unfamiliar(part: Text)
  | first_time_together
  | last_together(days_ago: Int)

pub data Pairing { card: Card, members: List<Member>, notes: List<Note> }

// The board is as it was before the plan was confirmed.
pub fn describe(board: Board, date: Date, plan: Plan) -> List<Pairing> {
  knowledge = Knowledge(board, date)
  rotation = Rotation(board, date)
  staffed = board.cards.filter(card => plan.is_staffed(card.id))
  staffed.sorted_by(card => card.stage == :ready).map(card => {
    crew = board.people.filter(person => plan.is_on(person.id, card.id))
    members = crew.map(person => Member { person, role: role_of(board, date, person, card) })
    var notes = board.parts_of(card).filter_map(part => note_on_part(knowledge, part, crew))
    if crew is [one, other] {
      notes.push(match rotation.days_together(one.id, other.id).last() {
        some(day) => :last_together(time.days_between(day, date))
        none => :first_time_together
      })
    }

    Pairing { card, members: members.sorted_by(member => Int(member.role)), notes }
  })
}

fn role_of(board: Board, date: Date, person: Person, card: Card) -> Role {
  if board.last_pair(card.id, date).has(person.id) { return :stays }
  if board.plan_on(date)?.is_on(person.id, card.id) == true { return :stays }
  if board.has_built(person.id, card) { return :returns }
  if board.people.any(other => board.has_built(other.id, card)) { :joins } else { :starts }
}

fn note_on_part(knowledge: Knowledge, part: Part, crew: [Person]) -> Note? {
  teacher =
    crew.first_where(it => knowledge.knows(it.id, part.id)) else return :unfamiliar(part.name)
  learner = try crew.first_where(it => not knowledge.knows(it.id, part.id))
  if knowledge.holders(part.id).size == 1 {
    :spreads(part.name, teacher.name, learner.name)
  } else {
    :teaches(part.name, teacher.name, learner.name)
  }
}
