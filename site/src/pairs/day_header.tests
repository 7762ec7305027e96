import test_tabs { css, wait }
import ../page_fixtures { click_through, monday_board, open_board }
import ../rules/fixtures { three_ready }

with test_tabs

test "earlier days show what was recorded, as it looked then" {
  tab = open_board(monday_board())
  tab.click("Previous day")
  expect tab.texts(css("h1")) == ["Friday, Mar 5"]
  expect tab.texts(css(".pair .who")) == ["Ben stays", "Ada joins", "Di stays", "Cy joins"]
  tab.click("Previous day")
  expect tab.texts(css(".pair .who")) == ["Ben starts", "Di starts"]
  expect not tab.is_visible("Change pairs")
  tab.click("Previous day")
  expect tab.is_visible("No pairs were confirmed on this day.")
  tab.click("Back to today")
  expect tab.texts(css("h1")) == ["Monday, Mar 8"]
}

test "a forecast can't be confirmed, and comes true if nothing changes" {
  tab = open_board(monday_board())
  tab.click("Next day")
  forecast = tab.texts(css(".pair .who, .notes li"))
  expect not tab.is_visible("Confirm pairs")
  tab.click("Previous day")
  tab.click("Confirm pairs")
  wait(16h)
  expect tab.texts(css("h1")) == ["Tuesday, Mar 9"]
  expect tab.texts(css(".pair .who, .notes li")) == forecast
}

test "a day that was forgotten can be confirmed the day after" {
  tab = open_board(monday_board(), day: 9)
  tab.click("Previous day")
  tab.click("Confirm pairs")
  tab.click("Copy for chat")
  expect tab.copied() == "Pairs for Monday, Mar 8\nAda + Di: Refunds\nCy + Ben: Filters"
}

test "a Saturday shows Monday's pairs" {
  expect open_board(monday_board(), day: 6).texts(css("h1")) == ["Monday, Mar 8"]
}

test "marking someone away in a forecast leaves them in today" {
  tab = open_board(monday_board())
  tab.click("Next day")
  tab.click("Ada is in")
  expect tab.texts(css(".pair .who b")).sorted() == ["Ben", "Cy", "Di"]
  tab.click("Back to today")
  expect tab.texts(css(".pair .who b")).sorted() == ["Ada", "Ben", "Cy", "Di"]
}

test "the pairs are copied for chat, with someone who works alone" {
  tab = open_board(three_ready(), day: 1)
  click_through(tab, "Di is in/Confirm pairs/Copy for chat")
  expect tab.copied() == "Pairs for Monday, Mar 1\nAda + Ben: Refunds\nCy: Filters"
  expect tab.is_visible("The pairs are copied.")
}
