import test_tabs { BrowserTab, css, role }
import ../page_fixtures { click_through, open_board }
import ../rules/cards { Part, PartId }
import ../rules/fixtures { three_ready }

with test_tabs

const parts = "Parts of the product"

fn enter(tab: BrowserTab, field: Str, name: Str) {
  tab.type(field, name)
  tab.press("enter")
}

fn tags(tab: BrowserTab, title: Str) -> List<Text> {
  at = tab.texts(css(".lane-ready h3")).find(title) else return []
  tab.texts(css(".lane-ready li:nth-child({at + 1}) .tag"))
}

test "Enter adds the part that was typed, and a suggestion has to be picked" {
  set_time_limit(120s)
  tab = open_board(three_ready(), day: 1)
  click_through(tab, "Board/Edit Filters")
  enter(tab, parts, "Mail")
  tab.click("Save")
  expect tags(tab, "Filters") == ["Search", "Mail"]

  tab.click("Add a card")
  tab.type("Title", "Pins")
  for name in ["mail", "billing"] { enter(tab, parts, name) }
  tab.type(parts, "Ema")
  tab.click(role(:option, "Emails"))
  tab.click("Save")
  expect tags(tab, "Pins") == ["Billing", "Emails", "Mail"]

  click_through(tab, "Team/Edit Di")
  enter(tab, "Already knows", "Bill")
  click_through(tab, "Save/Knowledge")
  expect tab.texts(css(".knowledge b")) == ["Billing", "Search", "Emails", "Mail", "Bill"]
  expect tab.texts(css(".days")) == List.filled(19, Text("–")) + ["9.0"]
}

// Whether a part matches, is listed first, is listed at all or is already chosen, makes no odds.
test "Enter adds just what was typed, for every piece of a name, in any capitals" {
  set_time_limit(120s)
  (clicks, field) = each(("Board/Add a card", parts), ("Team/Add a person", "Already knows"))
  var board = three_ready()
  known: List<Text> = ["Sports", "Port", "Or"]
  for at, name in known { board.parts.push(Part { id: PartId(4 + at), name }) }
  board.cards[0].parts = [PartId(4), PartId(5)]
  tab = open_board(board, day: 1)
  click_through(tab, clicks)

  var expected = List<Text>()
  for size in reverse 0..=5 {
    for from in 0..=6 - size {
      piece = "sports"[from..from + size]
      for typed in [piece.upper_ascii(), " {piece} "] { enter(tab, field, typed) }
      name = known.first_where(it => it.lower_ascii() == piece) else piece.upper_ascii()
      if size > 0 and not expected.has("{name} ×") { expected.push("{name} ×") }
      expect tab.texts(css(".multi-select .chip")) == expected
    }
  }

  // The list also opens at a click, with nothing typed.
  tab.click(field)
  tab.press("enter")
  expect tab.texts(css(".multi-select .chip")) == expected
}

test "the list starts with what was typed, and the arrow keys pick from the rest" {
  tab = open_board(three_ready(), day: 1)
  click_through(tab, "Board/Add a card")
  tab.type(parts, "il")
  expect tab.texts(css("[role=option]")) == ["il", "Billing", "Emails"]
  for key in ["down", "down", "enter"] { tab.press(key) }
  expect tab.texts(css(".multi-select .chip")) == ["Emails ×"]
  tab.type(parts, "BILLING")
  expect tab.texts(css("[role=option]")) == ["Billing"]
}
