import test_tabs { css, role }
import ../page_fixtures { monday_board, on_the_board, open_board, save_elsewhere }
import ../rules/fixtures { cy, di, march }

with test_tabs

test "a new card goes to the bottom of Ready, with a part that was typed but not entered" {
  tab = on_the_board(monday_board())
  tab.click("Add a card")
  expect tab.is_disabled("Save")
  tab.type("Title", "Pins")
  tab.type("Parts of the product", "Maps")
  tab.click("Save")
  tab.reload()
  expect tab.texts(css(".lane h2")) == ["Ready 2", "Building 2", "Review 0", "Done 0"]
  expect tab.texts(css(".lane-ready h3")) == ["Receipts", "Pins"]
  expect tab.texts(css(".lane-ready .tag")) == ["Billing", "Search", "Maps"]
}

test "a canceled edit is forgotten, and a removed card isn't built" {
  tab = on_the_board(monday_board())
  tab.click("Edit Refunds")
  tab.type("Title", "Oops")
  tab.click("Cancel")
  tab.click("Edit Refunds")
  expect tab.value("Title") == "Refunds"
  tab.click("Remove card")
  tab.click(role(:tab, "Pairs"))
  expect tab.texts(css(".pair h3")) == ["Filters", "Receipts"]
}

test "someone who joined a card this morning can't review it this afternoon" {
  tab = open_board(monday_board())
  tab.click("Confirm pairs")
  tab.click("Board")
  expect tab.texts(css(".crew")) == ["Today: Ada and Di", "Today: Ben and Cy"]
  tab.click("Send Refunds to Review")
  tab.click("Send to Review")
  expect tab.attribute(css(".lane-review .builders"), "aria-label") == "Built by Ada, Ben, and Di"
  expect tab.texts(css(".reviewer .name")) == ["Cy reviews"]
  tab.click("Edit Refunds")
  expect tab.is_checked("Di") and tab.is_disabled("Di")
  tab.click("Cy")
  tab.click("Save")
  expect tab.has_text(css(".reviewer"), "No reviewer exists")
}

test "a card can be dragged to an empty stage" {
  tab = on_the_board(monday_board(), day: 1)
  tab.drag(css("h3", text: "Filters"), css(".lane-done ul"))
  expect tab.texts(css(".lane-done h3")) == ["Filters"]
}

test "a card's ticked builders are kept through a new title, until one is unticked" {
  var board = monday_board()
  board.cards[0].stage = :review
  board.cards[0].ticked_builders = [cy, di]
  tab = on_the_board(board)
  tab.click("Edit Refunds")
  expect tab.is_checked("Cy") and tab.is_checked("Di")
  tab.type("Title", "Returns")
  tab.click("Save")
  expect tab.has_text(css(".reviewer"), "No reviewer exists")
  expect tab.texts(css(".lane-review .tag")) == ["Billing"]

  tab.click("Edit Returns")
  tab.click("Di")
  expect tab.is_checked("Cy") and not tab.is_checked("Di")
  tab.click("Save")
  expect tab.attribute(css(".lane-review .builders"), "aria-label") == "Built by Ada, Ben, and Cy"
  expect tab.texts(css(".reviewer .name")) == ["Di reviews"]
}

test "a card that's dragged to the top of Ready is the next to be built" {
  var board = monday_board()
  board.cards[0].stage = :done
  board.cards.push(Card { id: CardId(4), title: "Pins" })
  tab = open_board(board)
  expect tab.texts(css(".pair h3")) == ["Filters", "Receipts"]
  tab.click("Board")
  tab.drag(css("h3", text: "Pins"), css("h3", text: "Receipts"))
  expect tab.texts(css(".lane-ready h3")) == ["Pins", "Receipts"]
  tab.click(role(:tab, "Pairs"))
  expect tab.texts(css(".pair h3")) == ["Filters", "Pins"]
}

test "a card in Ready or Building names its only possible reviewer, even one who's away" {
  var board = fixtures.one_reviewer_each()
  board.cards[0].stage = each(:ready, :building)
  board.people[3].mark_away(march(3))
  tab = on_the_board(board, day: 3)
  expect tab.has_text(css(".ticket", showing: "Refunds"), "Only Di could review it.")
  expect tab.texts(css(".ticket .notice"))
    == ["Only Di could review it.", "Only Ada could review it."]
}

test "a card with no possible reviewer says so until it's done" {
  var board = fixtures.one_reviewer_each()
  board.people[3].has_left = true
  board.cards[1].stage = :done
  tab = on_the_board(board, day: 3)
  expect tab.texts(css(".ticket .notice"))
    == ["No reviewer exists: everyone on the team helped to build it."]

  board.people.clear()
  save_elsewhere(tab, board)
  expect tab.texts(css(".lane-ready .notice")) == ["No reviewer exists: nobody is on the team."]
}
