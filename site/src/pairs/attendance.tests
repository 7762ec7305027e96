import test_tabs { css }
import ../page_fixtures { open_board }
import ../rules/fixtures { three_ready }

with test_tabs

test "someone who's away can be marked as in, but someone on their day off can't" {
  var board = three_ready()
  board.people[3].weekdays = [2, 3, 4, 5]
  tab = open_board(board, day: 1)
  tab.click("Cy is in")
  expect tab.texts(css("[aria-label='Cy is in'] small")) == ["away"] and tab.is_enabled("Cy is in")
  expect tab.texts(css("[aria-label='Di is in'] small")) == ["day off"]
  expect tab.is_disabled("Di is in")
  expect tab.texts(css(".pair :is(h3, .who b)")) == ["Refunds", "Ada", "Ben"]
}
