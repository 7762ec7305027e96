// The rules for Monday the eighth, worked out by trying every plan on one of the tangled boards.
// This is kept apart from the code that it checks, however alike they look.
import time { Date }
import ./boards { Board }
import ./cards { Card, CardId }
import ./fixtures { march }
import ./merges { Merge }
import ./people { Person, PersonId }
import ./plans { Plan }
import ./tangled_boards { card_ids }

pub fn every_plan(people: [Person]) -> List<Plan> {
  var plans: List<Plan> = [Plan()]
  for person in people {
    plans = plans + plans.flat_map(plan => card_ids.map(card => {
      var larger = copy plan
      larger.place(person.id, card)
      larger
    }))
  }

  plans
}

// A card, and those of its last pair who are in on Monday.
data Tie { card: Card, people: List<PersonId> }

fn Tie.is_kept_by(self, plan: Plan) -> Bool { @people.any(person => plan.is_on(person, @card.id)) }

// The card that was built last comes first.
fn ties_of(board: Board, present: [PersonId]) -> List<Tie> {
  var ties = List<Tie>(), last_days = Map<CardId, Date>()
  earlier = board.sessions.filter(session => session.date < march(8))
  for session in earlier.sorted_by(it => it.date.day).reversed() {
    for card in board.cards {
      if not session.as_merged.is_staffed(card.id) or ties.any(tie => tie.card == card) { continue }
      if last_days.get_or_insert(card.id, session.date) != session.date { continue }
      people = session.as_merged.crew(card.id).filter(person => present.has(person))
      if not people.is_empty() { ties.push(Tie { card, people }) }
    }
  }

  ties
}

pub fn allowed_by_the_model(board: Board) -> List<Plan> {
  present = board.people.filter(person => person.absences.is_empty())
  var plans = every_plan(present)
  for card in board.cards {
    is_open = card.is_in(:ready) or card.is_in(:building)
    plans.retain(plan => match present.filter(person => plan.is_on(person.id, card.id)) {
      [] => true
      [_] => is_open
      [one, other] => is_open and (one.hours.from - other.hours.from).abs() <= 5 * 60
      else => false
    })
  }

  for tie in ties_of(board, present.map(person => person.id)) {
    if tie.card.is_in(:ready) {
      plans.retain(plan => tie.is_kept_by(plan) or not plan.is_staffed(tie.card.id))
    } else if plans.any(plan => tie.is_kept_by(plan)) {
      plans.retain(plan => tie.is_kept_by(plan))
    }
  }

  // These come last, so they can't cost a card its last pair.
  for card in board.cards {
    person = card.reserved_reviewer else continue
    if could_review_it(board, person, card) {
      plans.retain(plan => not plan.is_on(person, card.id))
    }
  }

  plans
}

fn could_review_it(board: Board, person: PersonId, card: Card) -> Bool {
  board.people.any(it => it.id == person and not it.has_left)
    and not card.ticked_builders.has(person)
    and not board.sessions.any(it => it.as_merged.is_on(person, card.id))
}

pub fn is_built_by_one_of(board: Board, card: Card, plan: Plan) -> Bool {
  plan.crew(card.id).any(person => {
    card.ticked_builders.has(person)
      or board.sessions.any(it => it.as_merged.is_on(person, card.id))
  })
}

// Each card in Building gets a builder if it still can: the one that was built last comes first,
// then the more urgent, and then those that are in no confirmed pairs.
pub fn proposable_by_the_model(board: Board) -> List<Plan> {
  building = board.cards.filter(card => card.is_in(:building))
  latest_first = board.sessions.sorted_by(it => it.date.day).reversed()
  built = latest_first.flat_map(it => building.filter(card => it.as_merged.is_staffed(card.id)))
  var plans = allowed_by_the_model(board)
  for card in built + building {
    served = plans.filter(plan => is_built_by_one_of(board, card, plan))
    if not served.is_empty() { plans = served }
  }

  plans
}

pub fn count_pairs(plan: Plan) -> Int { card_ids.count(card => plan.crew(card).size == 2) }

fn is_used_up(board: Board, card: Card, plan: Plan) -> Bool {
  before = board.people.filter(person => could_review_it(board, person.id, card))
  after = before.filter(person => not plan.is_on(person.id, card.id))
  not before.is_empty() and after.is_empty()
}

// The most pairs come first, then the most urgent cards, and then the fewest that are used up.
pub fn rank(board: Board, plan: Plan) -> (Int, Int, Int) {
  var urgency = 0
  for at, card in board.cards.filter(it => it.is_open()).sorted_by(it => it.stage == :ready) {
    if plan.is_staffed(card.id) { urgency += card_ids.size - at }
  }

  (count_pairs(plan), urgency, -board.cards.count(card => is_used_up(board, card, plan)))
}

// The board as it would be if the work had only ever been written up once.
pub fn as_one_card(take board: Board, merge: Merge) -> Board {
  gone = copy board.cards[Int(merge.gone)]
  board.cards[Int(merge.gone)].is_removed = true
  edit kept = board.cards[Int(merge.kept)]
  kept.ticked_builders += gone.ticked_builders
  if kept.reserved_reviewer is none { kept.reserved_reviewer = gone.reserved_reviewer }
  for edit session in board.sessions {
    session.as_merged = fixtures.plan_of(
      session.as_merged.seats.map(
        it => (it.person, if it.card == merge.gone { merge.kept } else { it.card })
      )
    )
  }

  board
}
