import test_tabs { BrowserTab, css, role }
import ../page_fixtures { click_through, open_board }
import ../rules/fixtures { three_ready }

with test_tabs

const parts = "Parts of the product"

fn enter(tab: BrowserTab, field: Str, name: Str) {
  tab.type(field, name)
  tab.press("enter")
}

fn tags(tab: BrowserTab, title: Str) -> List<Text> {
  at = tab.texts(css(".lane-ready h3")).find(title) else return []
  tab.texts(css(".lane-ready li:nth-child({at + 1}) .tag"))
}

test "Enter adds the part that was typed, and a suggestion has to be picked" {
  set_time_limit(120s)
  tab = open_board(three_ready(), day: 1)
  click_through(tab, "Board/Edit Filters")
  enter(tab, parts, "Mail")
  tab.click("Save")
  expect tags(tab, "Filters") == ["Search", "Mail"]

  tab.click("Add a card")
  tab.type("Title", "Pins")
  for name in ["mail", "billing"] { enter(tab, parts, name) }
  tab.type(parts, "Ema")
  tab.click(role(:option, "Emails"))
  tab.click("Save")
  expect tags(tab, "Pins") == ["Billing", "Emails", "Mail"]

  click_through(tab, "Team/Edit Di")
  enter(tab, "Already knows", "Bill")
  click_through(tab, "Save/Knowledge")
  expect tab.texts(css(".knowledge b")) == ["Billing", "Search", "Emails", "Mail", "Bill"]
  expect tab.texts(css(".days")) == List.filled(19, Text("–")) + ["9.0"]
}
