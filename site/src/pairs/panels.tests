import test_tabs { css, role }
import ../page_fixtures { monday_board, open_board }
import ../rules/cards { Part, PartId }
import ../rules/fixtures { cy, di, march }

with test_tabs

test "only people who didn't build a card are offered as its reviewer" {
  var board = monday_board()
  board.cards[0].stage = :review
  tab = open_board(board)
  expect tab.texts(css(".reviewer .name")) == ["Cy reviews"]
  tab.click("Reviewer of Refunds")
  expect tab.texts(role(:option)) == ["Cy", "Di"]
  tab.click(role(:option, "Di"))
  expect tab.texts(css(".reviewer .name")) == ["Di reviews"]
  tab.click("Di is in")
  expect tab.texts(css(".reviewer .name")) == ["Cy reviews"]
  tab.click("Cy is in")
  expect tab.texts(css(".reviewer")) == ["No reviewer today: everyone who didn't build it is away."]
}

test "the page says so when everyone has built a card" {
  var board = monday_board()
  board.cards[0].stage = :review
  board.cards[0].other_builders = [cy, di]
  expect open_board(board).texts(css(".reviewer"))
    == ["No reviewer exists: everyone on the team helped to build it."]
}

test "the parts that rest on one person, or on nobody, are named" {
  var board = monday_board()
  board.parts.push(Part { id: PartId(3), name: "Maps" })
  expect open_board(board).texts(css("#risks p"))
    == ["Without Ada, nobody would know Billing.", "Nobody knows Maps as it is."]
}

test "on a weekend, the reviewer is someone who's in on the Monday that's shown" {
  var board = monday_board()
  board.cards[0].stage = :review
  board.people[2].mark_away(march(8))
  tab = open_board(board, day: each(6, 7))
  expect tab.texts(css(".reviewer .name")) == ["Di reviews"]
  tab.click("Reviewer of Refunds")
  expect tab.texts(role(:option)) == ["Di"]
}

test "on a weekend, the risks are those of the Monday that's shown" {
  expect open_board(monday_board(), day: 6).texts(css("#risks p"))
    == ["Without Ada, nobody would know Billing."]
}

test "a mistyped part isn't listed anywhere once it's taken off its card" {
  tab = open_board(monday_board())
  tab.click("Board")
  tab.click("Edit Refunds")
  tab.type("Parts of the product", "Biling")
  tab.click("Save")
  tab.click(role(:tab, "Pairs"))
  expect tab.has_text(css("#risks"), "Nobody knows Biling as it is.")

  tab.click("Board")
  tab.click("Edit Refunds")
  tab.click("Remove: Biling")
  tab.click("Save")
  tab.click(role(:tab, "Pairs"))
  expect tab.texts(css("#risks p")) == ["Without Ada, nobody would know Billing."]
  tab.click("Knowledge")
  expect tab.texts(css(".knowledge b")) == ["Billing", "Search"]
  tab.click("Board")
  tab.click("Add a card")
  tab.press_in("Parts of the product", "down")
  expect tab.texts(role(:option)) == ["Billing", "Search"]
}
