import random
import ./boards { HeadStart, Session }
import ./builders { has_built }
import ./cards { Card, CardId, Stage }
import ./days
import ./fixtures {
  ada, after_monday, ben, billing, change_person, cy, di, filters, march, receipts, record, refunds,
  search, set_stage, small_board,
}
import ./knowledge { Knowledge }
import ./people { Hours, Person }
import ./rotation { Rotation }
import ./slow_model { count_pairs, proposable_by_the_model }
import ./tangled_boards { tangled_board }

fn are_paired(plan: Plan, one: PersonId, other: PersonId) -> Bool {
  plan.card_of(one) is not none and plan.card_of(one) == plan.card_of(other)
}

test "an empty board has no pairs" {
  expect propose(Board {}, march(1)) == Plan()
  expect propose(Board { ..small_board(), cards: [] }, march(1)) == Plan()
}

test "cards in Building come first, and then Ready from the top" {
  var board = small_board()
  board.cards.reverse()
  expect [refunds, filters, receipts].map(card => propose(board, march(1)).crew(card).size)
    == [2, 2, 0]
  set_stage(edit board, refunds, :ready)
  expect [refunds, filters, receipts].map(card => propose(board, march(1)).crew(card).size)
    == [0, 2, 2]
}

test "whoever joined a card last stays, and gets a new partner" {
  var board = small_board()
  for edit card in board.cards { card.parts = [] }
  record(edit board, march(1), [(ada, refunds), (cy, filters)])
  record(edit board, march(2), [(ada, refunds), (ben, refunds), (cy, filters), (di, filters)])
  plan = propose(board, march(3))
  expect [ada, ben, cy, di].map(person => plan.card_of(person))
    == [filters, refunds, refunds, filters]
}

test "the only person who knows a part is put on its card, with a learner" {
  expert = each(ada, ben, cy)
  var board = small_board()
  board.head_starts =
    [ada, ben, cy].map(person => HeadStart { person, part: search, date: march(1) })
  board.head_starts.push(HeadStart { person: expert, part: billing, date: march(1) })
  change_person(edit board, di, person => person.mark_away(march(1)))
  plan = propose(board, march(1))
  expect plan.is_on(expert, refunds) and plan.crew(refunds).size == 2
  expect plan.crew(filters).size == 1
}

test "pairs are arranged around people's hours" {
  var board = small_board()
  change_person(edit board, ada, person => person.hours = Hours { from: 4 * 60, to: 12 * 60 })
  change_person(edit board, ben, person => person.hours = Hours { from: 11 * 60, to: 19 * 60 })
  change_person(edit board, di, person => person.hours = Hours { from: 15 * 60, to: 23 * 60 })
  plan = propose(board, march(1))
  expect are_paired(plan, ada, cy) and are_paired(plan, ben, di)
}

test "an anchor hands over to a partner whom they can't pair with, so as to pair elsewhere" {
  var board = small_board()
  record(edit board, march(1), [(ada, refunds), (cy, refunds), (ben, filters)])
  change_person(edit board, cy, person => person.hours = Hours { from: 60, to: 9 * 60 })
  change_person(edit board, di, person => person.mark_away(march(2)))
  plan = propose(board, march(2))
  expect plan.crew(refunds) == [cy] and are_paired(plan, ada, ben)
}

test "Ready cards that wait for their last pair don't hide the ones below them" {
  var board = small_board()
  board.people.truncate(2)
  change_person(edit board, ben, person => person.hours = Hours { from: 15 * 60, to: 23 * 60 })
  set_stage(edit board, filters, :ready)
  board.cards.push(Card { id: CardId(4), title: "Pins" })
  for day, card in [filters, receipts, refunds] {
    record(edit board, march(day + 1), [(ada, card)])
  }

  expect propose(board, march(4)) == fixtures.plan_of([(ada, refunds), (ben, CardId(4))])
}

test "pairing again partway through a day moves only those whose card is finished" {
  var board = after_monday()
  set_stage(edit board, refunds, :review)
  plan = propose(board, march(1))
  expect [ada, ben].all(person => plan.is_on(person, receipts))
  expect [cy, di].all(person => plan.is_on(person, filters))
}

test "each card's last possible reviewer is kept off it, even if they'd learn the most there" {
  plan = propose(fixtures.one_reviewer_each(), march(3))
  expect plan.is_on(ada, refunds) and plan.is_on(di, filters)
  expect [refunds, filters].map(card => plan.crew(card).size) == [2, 2]
}

test "a pair, or a more urgent card, is worth more than a reviewer" {
  var board = small_board()
  board.people.truncate(2)
  for edit card in board.cards { card.stage = :ready }
  board.cards[1].ticked_builders = [ada, ben]
  expect propose(board, march(1)).crew(refunds).size == 2
}

test "pairing again saves a reviewer, even if that moves someone who could have stayed" {
  var board = fixtures.one_reviewer_each()
  board.cards.truncate(2)
  record(edit board, march(3), [(ada, refunds), (ben, filters), (cy, filters)])
  plan = propose(board, march(3))
  expect plan.is_on(di, filters) and plan.crew(refunds).size == 2
}

test "Ready cards that are reserved don't hide one below them that a pair could take" {
  var board = Board { people: small_board().people[..2] }
  board.cards = List.filled_by(12, id => Card { id: CardId(id), title: "C{id}" })
  for at in 0..10 { board.cards[at].reserved_reviewer = [ada, ben][at % 2] }
  expect propose(board, march(1)).crew(CardId(10)).size == 2
}

// Returns whether each card that was finished in twelve weeks had a possible reviewer.
fn twelve_weeks(seed: u16) -> List<Bool> {
  var rng = random.new(seed), board = Board { ..small_board(), cards: [] }
  workdays = List.filled_by(60, at => march(1).plus_days(at / 5 * 7 + at % 5) else panic("a date"))
  for edit person in board.people {
    monday = 5 * rng.below(12)
    for date in workdays[monday..monday + 5] { person.mark_away(date) }
    while person.absences.size < 7 { person.mark_away(workdays[rng.below(60)]) }
  }

  var days_left = Map<CardId, Int>(), finished = List<Bool>()
  for date in workdays {
    while board.cards.count(card => card.stage == :ready) < 4 {
      id = CardId(board.cards.size)
      board.cards.push(Card { id, title: "", parts: [[billing, search][rng.below(2)]] })
      days_left[id] = 2 + rng.below(7)
    }

    plan = propose(board, date)
    expect days.confirm(edit board, date, plan)
    for card in copy board.cards {
      if not plan.is_staffed(card.id) { continue }
      days_left[card.id] -= 1
      if days_left[card.id] > 0 { continue }
      set_stage(edit board, card.id, :done)
      finished.push(board.people.any(person => not has_built(board, person.id, card)))
    }
  }

  finished
}

test "over five runs of twelve weeks, fewer than one finished card in ten has no reviewer" {
  set_time_limit(120s)
  first = 5 * each(0..10)
  finished = [0, 1, 2, 3, 4].flat_map(run => twelve_weeks(u16(first + run)))
  expect finished.size > 100
  expect finished.count(has_reviewer => not has_reviewer) * 10 < finished.size
}

test "two weeks of proposals spread a part, and pair everyone with everyone" {
  var board = small_board()
  board.head_starts.push(HeadStart { person: ada, part: billing, date: march(1) })

  // Eve could review either card, so none of the four has to be saved for that.
  board.people.push(Person { id: PersonId(5), name: "Eve", weekdays: [7] })
  for day in [1, 2, 3, 4, 5, 8, 9, 10, 11, 12] {
    board.sessions.push(Session(march(day), propose(board, march(day))))
  }

  expect Knowledge(board, march(12)).holders(billing).size >= 3
  rotation = Rotation(board, march(12))
  expect [ben, cy, di].all(other => not rotation.days_together(ada, other).is_empty())
}

// A team of up to seven, with odd hours and absences, and up to five cards.
fn random_board(edit rng: random.Rng) -> Board {
  var board = Board { parts: small_board().parts }
  for id in 0..rng.below(8) {
    from = 60 * (5 + rng.below(9))
    var person = Person { id: PersonId(id), name: "P{id}", hours: Hours { from, to: from + 480 } }
    for _ in 0..rng.below(4) { person.mark_away(march(1 + rng.below(9))) }
    board.head_starts.push(HeadStart {
      person: person.id,
      part: [billing, search][rng.below(2)],
      date: march(1),
    })

    board.people.push(person)
  }

  for id in 0..rng.below(6) {
    board.cards.push(Card {
      id: CardId(id),
      title: "C{id}",
      parts: [[billing, search][rng.below(2)]],
    })
  }

  board
}

// Runs a team for a week and a half, while its cards move about at random.
fn run_team(seed: u16, check: fn(Board, Date, Plan)) {
  var rng = random.new(seed)
  var board = random_board(edit rng)
  for day in [1, 2, 3, 4, 5, 8, 9] {
    plan = propose(board, march(day))
    check(board, march(day), plan)
    for edit card in board.cards {
      if plan.is_staffed(card.id) { card.stage = :building }
      if rng.below(6) == 0 { card.stage = Stage.all[rng.below(4)] }
    }

    board.sessions.push(Session(march(day), plan))
  }
}

// The most pairs that the rules allow, found by trying every place for every person.
fn most_pairs(morning: Morning, plan: Plan, unplaced: [Person]) -> Int {
  cards = morning.building + morning.ready
  person = unplaced.first() else {
    return if morning.allows(plan) { cards.count(card => plan.crew(card).size == 2) } else { 0 }
  }

  var most = most_pairs(morning, plan, unplaced[1..])
  for card in cards {
    if plan.crew(card).size == 2 or most == min(cards.size, morning.present.size / 2) { continue }
    var next = copy plan
    next.place(person.id, card)
    most = max(most, most_pairs(morning, next, unplaced[1..]))
  }

  most
}

test "the search finds as many pairs as trying every plan does" {
  set_time_limit(120s)
  for seed in 0..1000 {
    run_team(u16(seed), (board, date, plan) => {
      morning = strict_morning(board, date)
      pairs = board.cards.count(card => plan.crew(card.id).size == 2)
      expect (seed, pairs) == (seed, most_pairs(morning, Plan(), morning.present))
    })
  }
}

// A long backlog, in which cards are often started and then put back. From seed 1000 on, most are
// reserved.
fn board_with_backlog(seed: Int) -> Board {
  var rng = random.new(u16(seed))
  var board = random_board(edit rng)
  board.cards = List.filled_by(10, id => Card { id: CardId(id), title: "C{id}" })
  for edit card in board.cards {
    if rng.below(8) == 0 { card.stage = :building }
    if seed >= 1000 and rng.below(4) > 0 { card.reserved_reviewer = PersonId(rng.below(3)) }
    if board.people.is_empty() or rng.below(5) == 0 { continue }
    builder = board.people[rng.below(min(2, board.people.size))]
    plan = fixtures.plan_of([(builder.id, card.id)])
    board.sessions.push(Session(march(1 + rng.below(5)), plan))
  }

  board
}

test "nobody is left without a card if the rules would let them take one" {
  set_time_limit(120s)
  for seed in 0..1500 {
    board = board_with_backlog(seed)
    (morning, plan) = (Morning(board, march(8)), propose(board, march(8)))
    for person in morning.present.filter(it => plan.card_of(it.id) is none) {
      possible = board.cards.filter(card => {
        morning.allows(Move.place(person.id, card.id).applied_to(plan))
      })

      expect (seed, possible) == (seed, [])
    }
  }
}

test "a card that's reserved for whoever is free is still built, by way of a chain of moves" {
  var board = small_board()
  board.people.truncate(2)
  change_person(edit board, ben, person => person.hours = Hours { from: 15 * 60, to: 23 * 60 })
  for edit card in board.cards { card.stage = :ready }
  board.cards[1].reserved_reviewer = ben
  board.head_starts.push(HeadStart { person: ada, part: billing, date: march(1) })
  plan = propose(board, march(1))
  expect plan.is_on(ben, refunds) and plan.is_on(ada, filters)
}

// Half of its cards are down to a reviewer or two, and half are reserved, all among three people.
fn crowded_board(seed: Int, people: Int) -> Board {
  var rng = random.new(u16(seed)), board = Board {}
  for id in 0..people {
    from = 60 * (5 + rng.below(9))
    hours = Hours { from, to: from + 480 }
    board.people.push(Person { id: PersonId(id), name: "P{id}", hours })
  }

  for id in 0..3 + rng.below(12) {
    var card = Card { id: CardId(id), title: "", stage: Stage.all[rng.below(2)] }
    last = [PersonId(rng.below(3)), PersonId(rng.below(3))]
    if rng.below(2) == 0 {
      card.ticked_builders = board.people.map(it => it.id).filter(it => not last.has(it))
    }

    if rng.below(2) == 0 { card.reserved_reviewer = PersonId(rng.below(3)) }
    board.cards.push(card)
  }

  board
}

test "the search that larger teams rely on saves as many reviewers as the best plan does" {
  set_time_limit(120s)
  for seed in 0..300 {
    board = crowded_board(seed, 6 + seed % 5)
    morning = strict_morning(board, march(8))
    merit = Merit(board, march(8), morning.present)
    best_plan = seatings.best_plan(morning, merit)
    (found, best) = (merit.rate(climb(morning, merit)), merit.rate(best_plan))
    expect morning.allows(best_plan) and found <= best
    if (found.pairs, found.urgency) == (best.pairs, best.urgency) {
      expect (seed, found.reviewable) == (seed, best.reviewable)
    }
  }
}

test "a team that's too large to try every seating saves its reviewers too" {
  var board = Board {}
  board.people = List.filled_by(16, id => Person { id: PersonId(id), name: "P{id}" })
  for id in 0..8 {
    others = board.people.map(it => it.id).filter(it => it != PersonId(2 * id))
    board.cards.push(Card { id: CardId(id), title: "", ticked_builders: others })
  }

  plan = propose(board, march(1))
  for card in board.cards {
    expect plan.crew(card.id).size == 2 and not plan.is_on(PersonId(2 * Int(card.id)), card.id)
  }
}

test "after a tangled past, the proposal has the most pairs, and still fits once confirmed" {
  set_time_limit(120s)
  for seed in 0..2000 {
    var board = tangled_board(seed)
    plan = propose(board, march(8))
    expect (seed, some(count_pairs(plan)))
      == (seed, proposable_by_the_model(board).map(count_pairs).max())
    expect days.confirm(edit board, march(8), plan)
    expect Morning(board, march(8)).allows(plan)
  }
}

test "a pair takes over a card from someone working alone, who can then pair elsewhere" {
  board = tangled_board(each(2720, 7499, 25798, 26279, 56225, 57541, 64876))
  expect some(count_pairs(propose(board, march(8))))
    == proposable_by_the_model(board).map(count_pairs).max()
}

test "a team that's spread around the clock gets the most pairs too" {
  set_time_limit(120s)
  for seed in 0..3000 {
    var board = tangled_board(seed), rng = random.new(u16(seed + 1))
    for edit person in board.people {
      from = 60 * [3, 6, 6, 9, 12, 12, 15][rng.below(7)]
      person = Person { ..person, hours: Hours { from, to: from + 480 }, absences: [] }
    }

    expect (seed, some(count_pairs(propose(board, march(8)))))
      == (seed, proposable_by_the_model(board).map(count_pairs).max())
  }
}
