import json
import test_tabs { css }
import ../page_fixtures {
  monday_board, on_pair, open_board, save_elsewhere, saved_board, saved_text,
}
import ../rules/cards { Card, CardId }
import ../rules/fixtures { ada, ben, cy, di, filters, march, refunds }
import ../rules/people { Hours, Person, PersonId }

with test_tabs

test "a swap by hand is what gets confirmed" {
  tab = open_board(monday_board())
  tab.click("Move Di")
  tab.click("Swap with Ben")
  tab.click("Confirm pairs")
  tab.reload()
  expect tab.texts(css(".pair .who b")) == ["Ada", "Ben", "Cy", "Di"]
}

test "a change that would break a rule is refused, with the reason" {
  var board = monday_board()
  board.people[2].hours = Hours { from: 6 * 60, to: 14 * 60 }
  tab = open_board(board)
  tab.click("Move Di")
  expect tab.is_disabled("Swap with Ben") and tab.has_text("Swap with Ben", "too few shared hours")
  expect tab.is_enabled("Swap with Cy")  // Di was on Filters on Friday too.
  tab.press("escape")
  tab.click("Move Ada")
  expect tab.is_disabled("Swap with Cy") and tab.has_text("Swap with Cy", "nobody would stay")
}

test "changes by hand go when they're dropped, or when someone turns out to be away" {
  tab = open_board(monday_board())
  tab.click("Move Di")
  tab.click("Move to Receipts")
  expect tab.texts(css(".pair h3")) == ["Refunds", "Filters", "Receipts"]
  expect tab.is_visible("New from Ready")
    and tab.is_visible("Nobody on this card knows Billing yet")
  tab.click(each("Drop my changes", "Di is in"))
  expect tab.texts(css(".pair h3")) == ["Refunds", "Filters"]
}

test "a change by hand belongs to its own day, even if another has the same people and cards" {
  tab = open_board(monday_board(), day: 9)
  tab.click("Move Di")
  tab.click("Move to Receipts")
  tab.click("Previous day")
  expect tab.texts(css(".pair h3")) == ["Refunds", "Filters"]
  expect not tab.is_visible("Drop my changes")
  tab.click("Back to today")
  expect tab.texts(css(".pair h3")) == ["Refunds", "Filters", "Receipts"]
  expect tab.is_visible("Drop my changes")
}

test "a card that was started by hand is still shown as new once it's confirmed" {
  tab = open_board(monday_board())
  tab.click("Move Di")
  tab.click("Move to Receipts")
  tab.click("Confirm pairs")
  expect tab.texts(css(".pair:last-child .tag")) == ["Billing", "Search", "New from Ready"]
  expect tab.count(css(".tag.good")) == 1
}

test "a swap by hand outlasts booking next month's holiday" {
  tab = open_board(monday_board())
  tab.click("Move Di")
  tab.click("Swap with Ben")
  tab.click("Team")
  tab.click("Add time off for Cy")
  tab.type("Last day", "2027-04-09")
  tab.type("First day", "2027-04-05")
  tab.click("Save")
  expect tab.is_visible("Cancel Cy's time off, Apr 5 to Apr 9")
  tab.click(test_tabs.role(:tab, "Pairs"))
  expect tab.texts(css(".pair .who b")) == ["Ada", "Ben", "Cy", "Di"]
}

type Edit =
  | new_card
  | new_title
  | reordered
  | ready_card_removed
  | new_name
  | later_holiday
  | longer_hours
  | shorter_hours
  | card_in_review
  | absence
  | newcomer
  | reserved_for_own_card
  | reserved_for_other_card

// Whether Ada and Ben on Refunds, with Cy and Di on Filters, still suits the day.
table still_fits(made: Edit) -> Bool {
  :shorter_hours or :card_in_review or :absence or :newcomer or :reserved_for_own_card => false
  else => true
}

test "a change by hand stays for as long as it fits, and the page says when it doesn't" {
  var board = monday_board()
  board.cards.push(Card { id: CardId(4), title: "Pins" })
  tab = open_board(board)
  tab.click("Move Di")
  tab.click("Swap with Ben")

  made = each(Edit.all)
  match made {
    :new_card => board.cards.push(Card { id: CardId(5), title: "Maps" })
    :new_title => board.cards[0].title = "Returns"
    :reordered => board.cards.swap(2, 3)
    :ready_card_removed => board.cards[2].is_removed = true
    :new_name => board.people[0].name = "Adaeze"
    :later_holiday => board.people[2].mark_away(march(9))
    :longer_hours => board.people[3].hours = Hours { from: 12 * 60, to: 19 * 60 }
    :shorter_hours => board.people[3].hours = Hours { from: 15 * 60, to: 19 * 60 }
    :card_in_review => board.cards[1].stage = :review
    :absence => board.people[1].mark_away(march(8))
    :newcomer => board.people.push(Person { id: PersonId(5), name: "Eve" })
    :reserved_for_own_card => {
      board.sessions[1].as_merged.place(cy, none)
      board.cards[1].reserved_reviewer = cy
    }
    :reserved_for_other_card => board.cards[0].reserved_reviewer = di
  }

  save_elsewhere(tab, board)
  expect tab.has_text(css("main"), "Your changes by hand no longer fit") == not still_fits(made)
  tab.click("Confirm pairs")
  saved = saved_board(tab)
  plan = saved.last_session_on(march(8))?.as_merged else panic("nothing was confirmed")
  is_kept =
    [ada, ben, cy, di].map(person => plan.card_of(person)) == [refunds, refunds, filters, filters]
  expect (is_kept and plan.seats.size == 4) == still_fits(made)
  expect not tab.has_text(css("main"), "Your changes by hand no longer fit")
}

test "a change by hand outlasts one that's made to another day" {
  tab = open_board(monday_board(), day: 9)
  tab.click("Move Di")
  tab.click("Move to Receipts")
  tab.click("Previous day")
  tab.click("Move Di")
  tab.click("Swap with Ben")
  tab.click("Back to today")
  expect tab.texts(css(".pair h3")) == ["Refunds", "Filters", "Receipts"]
}

test "each move that would put a reserved reviewer on their card is refused, with the reason" {
  var board = fixtures.after_monday()
  board.cards[0].reserved_reviewer = di
  if each(false, true) { board.people[1].mark_away(march(2)) }
  tab = open_board(board, day: 2)
  crew = on_pair(tab, "Refunds", ".who b")
  var moves = List<(Text, Text)>()
  for name in crew {
    moves.append([("Di", "Swap with {name}"), (name, "Swap with Di")])
  }

  if crew.size == 1 { moves.push(("Di", "Move to Refunds")) }
  for (name, move) in moves {
    tab.click("Move {name}")
    expect tab.is_disabled(move) and tab.has_text(move, "Di is reserved to review Refunds")
    tab.press("escape")
  }
}

test "pairs can't be confirmed once another tab has reserved one of them for their card" {
  var board = monday_board()
  tab = open_board(board)
  expect on_pair(tab, "Refunds", ".who b") == ["Ada", "Di"]
  board.cards[0].reserved_reviewer = di
  save_elsewhere(tab, board, is_heard: false)
  tab.click("Confirm pairs")
  expect tab.is_visible("The board has just changed, so look over the pairs again.")
  expect saved_text(tab) == json.encode(board)
  expect on_pair(tab, "Filters", ".who b").has("Di")
}

test "a long reason isn't cut off on a phone" {
  var board = fixtures.after_monday()
  board.cards[0].title = "Refund part of a booking that was paid for with a gift card"
  board.cards[0].reserved_reviewer = di
  tab = open_board(board, day: 2)
  tab.resize(390, 800)
  tab.click("Move Di")
  reasons = tab.bounding_boxes(css("[role=menuitem] small"))
  expect reasons.size >= 2 and reasons.all(it => it.x + it.width < 390.0)
}
