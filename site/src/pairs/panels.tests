import test_tabs { css, role }
import time { Date }
import ../page_fixtures { monday_board, on_the_board, open_board }
import ../rules/boards { Board, HeadStart }
import ../rules/cards { Card, CardId, Part, PartId }
import ../rules/fixtures { ben, cy, di, march, record }
import ../rules/people { Person, PersonId }

with test_tabs

test "only people who didn't build a card are offered as its reviewer" {
  var board = monday_board()
  board.cards[0].stage = :review
  tab = open_board(board)
  expect tab.texts(css(".reviewer .name")) == ["Cy reviews"]
  tab.click("Reviewer of Refunds")
  expect tab.texts(role(:option)) == ["Cy", "Di"]
  tab.click(role(:option, "Di"))
  expect tab.texts(css(".reviewer .name")) == ["Di reviews"]
  tab.click("Di is in")
  expect tab.texts(css(".reviewer .name")) == ["Cy reviews"]
  tab.click("Cy is in")
  expect tab.texts(css(".reviewer")) == ["No reviewer today: everyone who didn't build it is away."]
}

test "the page says so when everyone has built a card" {
  var board = monday_board()
  board.cards[0].stage = :review
  board.cards[0].ticked_builders = [cy, di]
  expect open_board(board).texts(css(".reviewer"))
    == ["No reviewer exists: everyone on the team helped to build it."]
}

test "the parts that rest on one person, or on nobody, are named" {
  var board = monday_board()
  board.parts.push(Part { id: PartId(3), name: "Maps" })
  board.cards[2].parts.push(PartId(3))
  expect open_board(board).texts(css("#risks p"))
    == ["Without Ada, nobody would know Billing.", "Nobody knows Maps as it is."]
}

test "on a weekend, the reviewer is someone who's in on the Monday that's shown" {
  var board = monday_board()
  board.cards[0].stage = :review
  board.people[2].mark_away(march(8))
  tab = open_board(board, day: each(6, 7))
  expect tab.texts(css(".reviewer .name")) == ["Di reviews"]
  tab.click("Reviewer of Refunds")
  expect tab.texts(role(:option)) == ["Di"]
}

test "on a weekend, the risks are those of the Monday that's shown" {
  expect open_board(monday_board(), day: 6).texts(css("#risks p"))
    == ["Without Ada, nobody would know Billing."]
}

test "a mistyped part isn't listed anywhere once it's taken off its card" {
  tab = on_the_board(monday_board())
  tab.click("Edit Refunds")
  tab.type("Parts of the product", "Biling")
  tab.click("Save")
  tab.click(role(:tab, "Pairs"))
  expect tab.has_text(css("#risks"), "Nobody knows Biling as it is.")

  tab.click("Board")
  tab.click("Edit Refunds")
  tab.click("Remove: Biling")
  tab.click("Save")
  tab.click(role(:tab, "Pairs"))
  expect tab.texts(css("#risks p")) == ["Without Ada, nobody would know Billing."]
  tab.click("Knowledge")
  expect tab.texts(css(".knowledge b")) == ["Billing", "Search"]
  tab.click("Board")
  tab.click("Add a card")
  tab.press_in("Parts of the product", "down")
  expect tab.texts(css("[role=option]")) == ["Type a name, or pick one", "Billing", "Search"]
}

// What has become of a part, and whether it should then be listed.
table Fate          | is_listed: Bool {
  unused            | false
  in_ready          | true
  in_building       | true
  in_review         | true
  in_done           | true
  removed_unbuilt   | false
  removed_built     | true
  already_known     | true
  known_by_a_leaver | true
  faded_away        | false
}

test "every list has just the parts that are on a card, or that someone has days in" {
  var board = Board { people: fixtures.small_board().people }
  eve = PersonId(5)
  board.people.push(Person { id: eve, name: "Eve", has_left: true })
  long_ago = Date.of(2024, 3, 1) else panic("it's a date")
  for fate in Fate.all {
    part = PartId(Int(fate))
    card = Card { id: CardId(Int(fate)), title: "Card", parts: [part] }
    board.parts.push(Part { id: part, name: fate.name })
    match fate {
      :unused => {}
      :in_ready => board.cards.push(card)
      :in_building => board.cards.push(Card { ..card, stage: :building })
      :in_review => board.cards.push(Card { ..card, stage: :review })
      :in_done => board.cards.push(Card { ..card, stage: :done })
      :removed_unbuilt | :removed_built => board.cards.push(Card { ..card, is_removed: true })
      :already_known => board.head_starts.push(HeadStart { person: cy, part, date: march(1) })
      :known_by_a_leaver => board.head_starts.push(HeadStart { person: eve, part, date: march(1) })
      :faded_away => board.head_starts.push(HeadStart { person: cy, part, date: long_ago })
    }

    if fate == :removed_built { record(edit board, march(1), [(ben, card.id)]) }
  }

  listed = Fate.all.filter(fate => fate.is_listed).map(fate => Text(fate.name))
  tab = open_board(board)
  expect Fate.all.filter(fate => tab.has_text(css("#risks"), fate.name))
    == Fate.all.filter(fate => fate.is_listed)
  tab.click("Knowledge")
  expect tab.texts(css(".knowledge b")) == listed

  (screen, button, field) =
    each(("Board", "Add a card", "Parts of the product"), ("Team", "Add a person", "Already knows"))
  tab.click(screen)
  tab.click(button)
  tab.press_in(field, "down")
  expect tab.texts(css("[role=option]")) == ["Type a name, or pick one"] + listed
}
