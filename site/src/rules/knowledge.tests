import random
import ./boards { HeadStart }
import ./cards { Stage }
import ./fixtures {
  ada, ben, billing, cy, di, filters, march, receipts, record, refunds, search, small_board,
}

test "a day counts for each of its card's parts, and halves with each half-life" {
  var board = small_board()
  board.settings.half_life = 10
  record(edit board, march(1), [(ada, receipts)])
  record(edit board, march(11), [(ada, refunds)])
  expect Knowledge(board, march(1)).tenths(ada, billing) == 10
  expect Knowledge(board, march(11)).tenths(ada, billing) == 15
  expect Knowledge(board, march(11)).tenths(ada, search) == 5
  expect Knowledge(board, march(31)).tenths(ada, billing) == 4
  expect Knowledge(board, march(31)).tenths(ben, billing) == 0
}

test "a day is shared between its sessions" {
  var board = small_board()
  record(edit board, march(1), [(ada, refunds), (ben, refunds)])
  record(edit board, march(1), [(ada, filters), (ben, refunds)])
  known = Knowledge(board, march(1))
  expect (known.tenths(ada, billing), known.tenths(ada, search)) == (5, 5)
  expect known.tenths(ben, billing) == 10
}

test "days on a card still count once it's done or removed" {
  var board = small_board()
  record(edit board, march(1), [(ada, refunds), (ben, filters)])
  board.cards[0].is_removed = true
  board.cards[1].stage = :done
  known = Knowledge(board, march(1))
  expect (known.tenths(ada, billing), known.tenths(ben, search)) == (10, 10)
}

test "a head start fades until the part is no longer known" {
  var board = small_board()
  board.settings.half_life = 10
  board.head_starts.push(HeadStart { person: ada, part: billing, date: march(2) })
  expect Knowledge(board, march(1)).holders(billing).is_empty()
  expect Knowledge(board, march(12)).tenths(ada, billing) == 45
  expect Knowledge(board, march(18)).holders(billing) == [ada]  // She has just 3.0 days.
  expect Knowledge(board, march(19)).holders(billing).is_empty()
}

test "a part is lost only when all who know it leave" {
  var board = small_board()
  board.head_starts = [ada, ben].map(person => HeadStart { person, part: billing, date: march(1) })
  record(edit board, march(1), [(cy, refunds)])
  known = Knowledge(board, march(1))
  expect not known.is_lost_without(billing, [ada])
  expect known.is_lost_without(billing, [ada, ben])
  expect known.runner_up(billing, [ada, ben]) == cy
  expect not known.is_lost_without(search, [ada, ben])

  board.people[1].has_left = true
  expect Knowledge(board, march(1)).is_lost_without(billing, [ada])
}

test "of those who stay, the one with the most days is the runner-up" {
  var board = small_board()
  record(edit board, march(1), [(ada, refunds), (ben, refunds)])
  record(edit board, march(2), [(ada, refunds), (cy, refunds)])
  record(edit board, march(3), [(ada, refunds), (cy, refunds)])
  expect Knowledge(board, march(3)).runner_up(billing, [ada]) == cy
}

// Goes through the calendar for one person and one part, fading a running total each night.
fn days_by_the_model(board: Board, person: PersonId, part: PartId, last_day: Int) -> F64 {
  var total = 0.0
  for day in 1..=last_day {
    total /= 2.0.pow(1.0 / F64(board.settings.half_life))
    confirmed = board.sessions.filter(it => it.date == march(day))
    worked = confirmed.filter_map(it => it.as_merged.card_of(person))
    on_part = worked.count(id => board.cards.any(card => card.id == id and card.parts.has(part)))
    if on_part > 0 { total += F64(on_part) / F64(confirmed.size) }
    if board.head_starts.has(HeadStart { person, part, date: march(day) }) {
      total += F64(3 * board.settings.days_to_know)
    }
  }

  total
}

test "the estimate agrees with a running total" (seed: u16) {
  var rng = random.new(seed), board = small_board()
  board.settings = Settings { half_life: 1 + rng.below(60), days_to_know: 1 + rng.below(4) }
  for edit card in board.cards {
    (card.stage, card.is_removed) = (Stage.all[rng.below(4)], rng.below(3) == 0)
  }

  for person in [ada, ben] {
    board.head_starts.push(HeadStart { person, part: billing, date: march(1 + rng.below(20)) })
  }

  for _ in 0..rng.below(30) {
    seats = [ada, ben, cy, di].filter_map(
      person => board.cards.get(rng.below(4)).map(card => (person, card.id))
    )
    record(edit board, march(1 + rng.below(20)), seats)
  }

  today = 1 + rng.below(31)
  known = Knowledge(board, march(today))
  for person in [ada, ben, cy, di] {
    for part in [billing, search] {
      // Tenths are rounded, and a total that falls on a half may go either way.
      exact = 10.0 * days_by_the_model(board, person, part, today)
      expect (F64(known.tenths(person, part)) - exact).abs() < 0.500001
    }
  }
}

test "however often people come and go, one pair's day on a card is two days in all" (seed: u16) {
  var rng = random.new(seed), board = small_board()
  var team: List<PersonId> = [ada, ben, cy, di]
  for _ in 0..=rng.below(6) {
    rng.shuffle(edit team)
    record(edit board, march(1), [(team[0], refunds), (team[1], refunds), (team[2], filters)])
  }

  known = Knowledge(board, march(1))
  total = team.sum(person => known.days.get((person, billing)) else 0.0)
  expect (total - 2.0).abs() < 0.000001
}
