import ./fixtures { ada, billing, march, refunds, search, small_board }

fn ada_knowing(parts: List<Text>) -> PersonEntry {
  PersonEntry {
    name: "Ada",
    hours: people.Hours { from: 0, to: 60 },
    weekdays: [1],
    already_knows: parts,
  }
}

fn ada_opened(parts: List<Text>) -> Opened<PersonId, PersonEntry> {
  Opened { id: ada, shown: ada_knowing(parts) }
}

test "a part is found however it's capitalized, and counts once on a card" {
  var board = small_board()
  save_card(edit board, none, CardEntry { title: " Tax ", parts: ["billing ", "Maps", "MAPS"] })
  expect board.cards.last() == Card { id: CardId(4), title: "Tax", parts: [billing, PartId(3)] }
  expect board.parts.map(part => part.name) == ["Billing", "Search", "Maps"]
}

test "editing a card leaves it in its stage" {
  var board = small_board()
  opened = Opened { id: refunds, shown: CardEntry { title: "Refunds", parts: ["Billing"] } }
  save_card(edit board, opened, CardEntry { title: "Returns", parts: [] })
  expect board.cards[0] == Card { id: refunds, title: "Returns", stage: :building }
}

test "saving someone again doesn't refresh their head start" {
  var board = small_board()
  save_person(edit board, ada_opened([]), ada_knowing(["Billing", "Maps"]), march(1))
  save_person(
    edit board,
    ada_opened(["Billing", "Maps"]),
    ada_knowing(["Billing", "Search"]),
    march(9),
  )
  expect board.head_starts.map(it => (it.part, it.date))
    == [(billing, march(1)), (search, march(9))]
}

test "a card that has gone since its form was opened is saved whole" {
  var board = Board {}
  entry = CardEntry { title: "Refunds", parts: ["Billing"] }
  save_card(edit board, Opened { id: refunds, shown: entry }, entry)
  expect board.cards == [Card { id: refunds, title: "Refunds", parts: [billing] }]
}
