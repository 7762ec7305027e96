import test_tabs { css }
import ../page_fixtures { monday_board, open_board }

with test_tabs

test "the morning's pairs keep an anchor on each card, and say what they gain" {
  tab = open_board(monday_board())
  expect tab.texts(css("h1")) == ["Monday, Mar 8"]
  expect tab.texts(css(".pair h3")) == ["Refunds", "Filters"]
  expect tab.texts(css(".pair .who")) == ["Ada stays", "Di joins", "Cy stays", "Ben joins"]
  expect tab.texts(css(".notes li")) == [
    "Di learns Billing, which only Ada knows",
    "First time as a pair",
    "Together 13:00–17:00",
    "Ben learns Search from Cy",
    "First time as a pair",
    "Together 9:00–17:00",
  ]
}
