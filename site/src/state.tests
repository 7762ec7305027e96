import test_tabs { wait }
import ./page_fixtures { monday_board, open_board }

with test_tabs

test "Undo doesn't unconfirm Monday in a tab that was left open until Tuesday" {
  tab = open_board(monday_board())
  tab.click("Confirm pairs")
  expect tab.is_enabled("Undo")
  wait(24h)
  expect tab.is_disabled("Undo")
  tab.click("Previous day")
  expect tab.is_visible("These pairs are confirmed.")
}
