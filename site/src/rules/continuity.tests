// Compares the rules with a slow model that tries every plan. The claims say what has to be
// refused, and this also shows that nothing else is.
import random
import ./boards { Session }
import ./cards { Stage }
import ./days
import ./fixtures { march }
import ./merges { Merge, merge_targets }
import ./people { Hours, Person }
import ./planner

const card_ids: List<CardId> = [CardId(0), CardId(1), CardId(2), CardId(3)]

// Four people whose hours don't all overlap, after a few sessions of any shape, saved in any order.
fn tangled_board(seed: Int) -> Board {
  var rng = random.new(u16(seed)), board = Board {}
  for id in 0..4 {
    from = 60 * [6, 9, 9, 12][rng.below(4)]
    var person = Person { id: PersonId(id), name: "P{id}", hours: Hours { from, to: from + 480 } }
    if rng.below(5) == 0 { person.mark_away(march(8)) }
    board.people.push(person)
  }

  for id in card_ids {
    stage = [Stage.ready, :building, :building, :building, :building, :review][rng.below(6)]
    board.cards.push(Card { id, title: "", stage, is_removed: rng.below(12) == 0 })
  }

  for _ in 0..rng.below(6) {
    var plan = Plan()
    for person in board.people {
      card = card_ids.get(rng.below(6)) else continue
      if plan.crew(card).size < 2 { plan.place(person.id, card) }
    }

    board.sessions.push(Session { date: march([4, 5, 5, 6, 8, 9][rng.below(6)]), plan })
  }

  board
}

fn every_plan(people: [Person]) -> List<Plan> {
  var plans: List<Plan> = [Plan()]
  for person in people {
    plans = plans + plans.flat_map(plan => card_ids.map(card => {
      var larger = copy plan
      larger.place(person.id, card)
      larger
    }))
  }

  plans
}

// A card, and those of its last pair who are in on Monday.
data Tie { card: Card, people: List<PersonId> }

fn Tie.is_kept_by(self, plan: Plan) -> Bool { @people.any(person => plan.is_on(person, @card.id)) }

// The card that was built last comes first.
fn ties_of(board: Board, present: [PersonId]) -> List<Tie> {
  var ties = List<Tie>(), last_days = Map<CardId, Date>()
  earlier = board.sessions.filter(session => session.date < march(8))
  for session in earlier.sorted_by(it => it.date.day).reversed() {
    for card in board.cards {
      if not session.plan.is_staffed(card.id) or ties.any(tie => tie.card == card) { continue }
      if last_days.get_or_insert(card.id, session.date) != session.date { continue }
      people = session.plan.crew(card.id).filter(person => present.has(person))
      if not people.is_empty() { ties.push(Tie { card, people }) }
    }
  }

  ties
}

fn allowed_by_the_model(board: Board) -> List<Plan> {
  present = board.people.filter(person => person.absences.is_empty())
  var plans = every_plan(present)
  for card in board.cards {
    is_open = card.is_in(:ready) or card.is_in(:building)
    plans.retain(plan => match present.filter(person => plan.is_on(person.id, card.id)) {
      [] => true
      [_] => is_open
      [one, other] => is_open and (one.hours.from - other.hours.from).abs() <= 5 * 60
      else => false
    })
  }

  for tie in ties_of(board, present.map(person => person.id)) {
    if tie.card.is_in(:ready) {
      plans.retain(plan => tie.is_kept_by(plan) or not plan.is_staffed(tie.card.id))
    } else if plans.any(plan => tie.is_kept_by(plan)) {
      plans.retain(plan => tie.is_kept_by(plan))
    }
  }

  // These come last, so they can't cost a card its last pair.
  for card in board.cards {
    person = card.asked_reviewer else continue
    if could_review_it(board, person, card) {
      plans.retain(plan => not plan.is_on(person, card.id))
    }
  }

  plans
}

fn could_review_it(board: Board, person: PersonId, card: Card) -> Bool {
  board.people.any(it => it.id == person and not it.has_left)
    and not card.other_builders.has(person)
    and not board.sessions.any(it => it.plan.is_on(person, card.id))
}

test "just the plans that a slow model allows are allowed" {
  set_time_limit(120s)
  for seed in 0..2000 {
    board = tangled_board(seed)
    morning = Morning(board, march(8))
    allowed = every_plan(board.people).filter(plan => morning.allows(plan))
    expect (seed, allowed) == (seed, allowed_by_the_model(board))
  }
}

fn is_built_by_one_of(board: Board, card: Card, plan: Plan) -> Bool {
  plan.crew(card.id).any(person => {
    card.other_builders.has(person) or board.sessions.any(it => it.plan.is_on(person, card.id))
  })
}

// Each card in Building gets a builder if it still can: the one that was built last comes first,
// then the more urgent, and then those that are in no confirmed pairs.
fn proposable_by_the_model(board: Board) -> List<Plan> {
  building = board.cards.filter(card => card.is_in(:building))
  latest_first = board.sessions.sorted_by(it => it.date.day).reversed()
  built = latest_first.flat_map(it => building.filter(card => it.plan.is_staffed(card.id)))
  var plans = allowed_by_the_model(board)
  for card in built + building {
    served = plans.filter(plan => is_built_by_one_of(board, card, plan))
    if not served.is_empty() { plans = served }
  }

  plans
}

test "a proposal gives builders to the same cards as the model does" {
  set_time_limit(120s)
  for seed in 0..3000 {
    var board = tangled_board(seed), rng = random.new(u16(seed + 1))
    for edit card in board.cards {
      if rng.below(3) == 0 { card.other_builders = [PersonId(rng.below(4))] }
    }

    served = [planner.propose(board, march(8)), proposable_by_the_model(board)[0]].map(plan => {
      board.cards.filter(card => card.is_in(:building) and is_built_by_one_of(board, card, plan))
    })

    expect (seed, served[0]) == (seed, served[1])
  }
}

fn count_pairs(plan: Plan) -> Int { card_ids.count(card => plan.crew(card).size == 2) }

test "after a tangled past, the proposal has the most pairs, and still fits once confirmed" {
  set_time_limit(120s)
  for seed in 0..2000 {
    var board = tangled_board(seed)
    plan = planner.propose(board, march(8))
    expect (seed, some(count_pairs(plan)))
      == (seed, proposable_by_the_model(board).map(count_pairs).max())
    expect days.confirm(edit board, march(8), plan)
    expect Morning(board, march(8)).allows(plan)
  }
}

test "a pair takes over a card from someone working alone, who can then pair elsewhere" {
  board = tangled_board(each(2720, 7499, 25798, 26279, 56225, 57541, 64876))
  expect some(count_pairs(planner.propose(board, march(8))))
    == proposable_by_the_model(board).map(count_pairs).max()
}

test "a team that's spread around the clock gets the most pairs too" {
  set_time_limit(120s)
  for seed in 0..3000 {
    var board = tangled_board(seed), rng = random.new(u16(seed + 1))
    for edit person in board.people {
      from = 60 * [3, 6, 6, 9, 12, 12, 15][rng.below(7)]
      person = Person { ..person, hours: Hours { from, to: from + 480 }, absences: [] }
    }

    expect (seed, some(count_pairs(planner.propose(board, march(8)))))
      == (seed, proposable_by_the_model(board).map(count_pairs).max())
  }
}

fn is_used_up(board: Board, card: Card, plan: Plan) -> Bool {
  before = board.people.filter(person => could_review_it(board, person.id, card))
  after = before.filter(person => not plan.is_on(person.id, card.id))
  not before.is_empty() and after.is_empty()
}

// The most pairs come first, then the most urgent cards, and then the fewest that are used up.
fn rank(board: Board, plan: Plan) -> (Int, Int, Int) {
  var urgency = 0
  for at, card in board.cards.filter(it => it.is_open()).sorted_by(it => it.stage == :ready) {
    if plan.is_staffed(card.id) { urgency += card_ids.size - at }
  }

  (count_pairs(plan), urgency, -board.cards.count(card => is_used_up(board, card, plan)))
}

// Enough people are ticked that most of its cards are short of reviewers.
fn board_short_of_reviewers(seed: Int) -> Board {
  var board = tangled_board(seed), rng = random.new(u16(seed + 1))
  for edit card in board.cards {
    card.other_builders = board.people.map(it => it.id).filter(_ => rng.below(3) == 0)
  }

  board
}

test "a proposal uses up as few cards as the model does, with as many pairs on as urgent cards" {
  set_time_limit(120s)
  for seed in 0..3000 {
    board = board_short_of_reviewers(seed)
    found = rank(board, planner.propose(board, march(8)))
    rivals = proposable_by_the_model(board).map(plan => rank(board, plan))
    expect (seed, rivals.filter(it => it.0 == found.0 and it.1 == found.1).max()) == (seed, found)
  }
}

// Half of its cards have a reservation, and many of those are void.
fn board_with_reservations(seed: Int) -> Board {
  var board = if seed % 2 == 0 { tangled_board(seed) } else { board_short_of_reviewers(seed) }
  var rng = random.new(u16(seed + 2))
  for edit card in board.cards { card.asked_reviewer = board.people.get(rng.below(8))?.id }
  board
}

test "with reservations too, just the plans that the model allows are allowed" {
  set_time_limit(120s)
  for seed in 0..1000 {
    board = board_with_reservations(seed)
    morning = Morning(board, march(8))
    allowed = every_plan(board.people).filter(plan => morning.allows(plan))
    expect (seed, allowed) == (seed, allowed_by_the_model(board))
  }
}

test "releasing every reservation gives builders to no other cards" {
  set_time_limit(120s)
  for seed in 0..2000 {
    board = board_with_reservations(seed)
    var released = copy board
    for edit card in released.cards { card.asked_reviewer = none }
    served = [planner.propose(board, march(8)), proposable_by_the_model(released)[0]].map(plan => {
      board.cards.filter(card => card.is_in(:building) and is_built_by_one_of(board, card, plan))
    })

    expect (seed, served[0]) == (seed, served[1])
  }
}

test "with reviewers at stake, no plan has more pairs, more urgent cards or fewer that are used up" {
  set_time_limit(120s)
  for seed in 0..3000 {
    board = board_with_reservations(seed)
    is_reserved = not Morning(board, march(8)).reserved.is_empty()
    plans = proposable_by_the_model(board)
    if not is_reserved and plans.all(plan => rank(board, plan).2 == 0) { continue }
    expect (seed, some(rank(board, planner.propose(board, march(8)))))
      == (seed, plans.map(plan => rank(board, plan)).max())
  }
}

// The board as it would be if the work had only ever been written up once.
fn as_one_card(take board: Board, merge: Merge) -> Board {
  gone = copy board.cards[Int(merge.gone)]
  board.cards[Int(merge.gone)].is_removed = true
  edit kept = board.cards[Int(merge.kept)]
  kept.other_builders += gone.other_builders
  if kept.asked_reviewer is none { kept.asked_reviewer = gone.asked_reviewer }
  for edit session in board.sessions {
    session.plan = fixtures.plan_of(
      session.plan.seats.map(
        it => (it.person, if it.card == merge.gone { merge.kept } else { it.card })
      )
    )
  }

  board
}

test "after a merge, the rules and the proposal are the model's for one card with both pasts" {
  set_time_limit(120s)
  for seed in 0..1000 {
    var board = board_with_reservations(seed)
    gone = card_ids[seed / 2 % 4]
    kept = merge_targets(board, gone).get(seed / 8 % 2)?.id else continue
    model = as_one_card(board, Merge { gone, kept })
    Merge { gone, kept }.apply(edit board)

    morning = Morning(board, march(8))
    allowed = every_plan(board.people).filter(plan => morning.allows(plan))
    expect (seed, allowed) == (seed, allowed_by_the_model(model))
    expect (seed, some(count_pairs(planner.propose(board, march(8)))))
      == (seed, proposable_by_the_model(model).map(count_pairs).max())
  }
}
