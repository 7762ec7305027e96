// A small team for the tests to share.
import time { Date }
import ./boards { Board, Session }
import ./cards { Card, CardId, Part, PartId, Stage }
import ./people { Person, PersonId }
import ./plans { Plan }

pub const ada = PersonId(1)
pub const ben = PersonId(2)
pub const cy = PersonId(3)
pub const di = PersonId(4)

pub const billing = PartId(1)
pub const search = PartId(2)
pub const emails = PartId(3)

pub const refunds = CardId(1)
pub const filters = CardId(2)
pub const receipts = CardId(3)
pub const money_back = CardId(4)

// The first of March 2027 is a Monday.
pub fn march(day: Int) -> Date { Date.of(2027, 3, day) else panic("not a day in March") }

// Refunds and Filters are in Building, and Receipts is in Ready.
pub fn small_board() -> Board {
  Board {
    people: [
      Person { id: ada, name: "Ada" },
      Person { id: ben, name: "Ben" },
      Person { id: cy, name: "Cy" },
      Person { id: di, name: "Di" },
    ],
    parts: [Part { id: billing, name: "Billing" }, Part { id: search, name: "Search" }],
    cards: [
      Card { id: refunds, title: "Refunds", parts: [billing], stage: :building },
      Card { id: filters, title: "Filters", parts: [search], stage: :building },
      Card { id: receipts, title: "Receipts", parts: [billing, search] },
    ],
  }
}

// Refunds, Filters and Money back are all in Ready.
pub fn three_ready() -> Board {
  var board = small_board()
  board.parts.push(Part { id: emails, name: "Emails" })
  board.cards = [
    Card { id: refunds, title: "Refunds", parts: [billing] },
    Card { id: filters, title: "Filters", parts: [search] },
    Card { id: money_back, title: "Money back", parts: [billing, emails] },
  ]
  board
}

pub fn plan_of(seats: [(PersonId, CardId)]) -> Plan {
  var plan = Plan()
  for (person, card) in seats { plan.place(person, card) }
  plan
}

pub fn record(edit board: Board, date: Date, seats: [(PersonId, CardId)]) {
  board.sessions.push(Session(date, plan_of(seats)))
}

pub fn change_person(edit board: Board, id: PersonId, change: fn(edit Person)) {
  if edit board.person(id) is some(person) { change(edit person) }
}

pub fn set_stage(edit board: Board, id: CardId, stage: Stage) {
  if edit board.card(id) is some(card) { card.stage = stage }
}

// Ada and Ben built Refunds on this day in March, while Cy and Di built Filters.
pub fn record_usual_pairs(edit board: Board, day: Int) {
  record(edit board, march(day), [(ada, refunds), (ben, refunds), (cy, filters), (di, filters)])
  for card in [refunds, filters] { set_stage(edit board, card, :building) }
}

// The board once the usual pairs have worked on Monday the first.
pub fn after_monday(take board: Board = small_board()) -> Board {
  record_usual_pairs(edit board, 1)
  board
}

// Those who built each card on Monday swapped partners on Tuesday. On Wednesday the third, both of
// Refunds' last pair are away.
pub fn after_swapping() -> Board {
  var board = after_monday()
  record(edit board, march(2), [(ada, refunds), (di, refunds), (cy, filters), (ben, filters)])
  for id in [ada, di] {
    change_person(edit board, id, person => person.mark_away(march(3)))
  }

  board
}

// By Wednesday the third, only Di could review Refunds, and only Ada could review Filters.
pub fn one_reviewer_each() -> Board {
  var board = after_monday()
  record(edit board, march(2), [(ada, refunds), (cy, refunds), (di, filters), (ben, filters)])
  board
}

// Monday's proposal has Ada and Ben on Refunds, while Cy and Di's Money back waits for a review.
pub fn money_back_in_review() -> Board {
  var board = three_ready()
  (board.cards[0].stage, board.cards[1].stage, board.cards[2].stage) = (:building, :done, :review)
  board.cards[2].ticked_builders = [cy, di]
  board
}
