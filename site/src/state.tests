import test_tabs { css, wait }
import ./page_fixtures { monday_board, open_board, saved_text }
import ./rules/fixtures { three_ready }

with test_tabs

test "Undo doesn't unconfirm Monday in a tab that was left open until Tuesday" {
  tab = open_board(monday_board())
  tab.click("Confirm pairs")
  expect tab.is_enabled("Undo")
  wait(24h)
  expect tab.is_disabled("Undo")
  tab.click("Previous day")
  expect tab.is_visible("These pairs are confirmed.")
}

// The page looks at the calendar only now and then, so just after midnight its buttons may still be
// enabled. Saturday and Sunday both show Monday's pairs, but they're different days.
test "Undo and Redo reach a change until midnight, and no longer" {
  tab = open_board(monday_board(), day: each(6, 8), time: 24h - 100s)
  tab.click("Ada is in")
  tab.click("Ben is in")
  tab.click("Undo")
  before = saved_text(tab)

  past_midnight = each(-1m, 1s, 5m)
  wait(100s + past_midnight)
  button = each("Undo", "Redo")
  if tab.is_enabled(button) { tab.click(button) }
  expect (saved_text(tab) == before) == (past_midnight > 0s)
}

test "a new day's changes can be undone, back to the start of that day" {
  tab = open_board(monday_board(), time: 24h - 100s)
  tab.click("Ada is in")
  before = saved_text(tab)

  wait(100s + each(1s, 5m))
  tab.click("Ben is in")
  wait(1m)
  tab.click("Undo")
  expect saved_text(tab) == before and tab.is_disabled("Undo")
}

test "a saved board that repeats the id of a person, a card or a part is unreadable" {
  var edited = monday_board()
  match each("person", "card", "part") {
    "person" => edited.people[3].id = edited.people[0].id
    "card" => edited.cards[2].id = edited.cards[0].id
    else => edited.parts[1].id = edited.parts[0].id
  }

  tab = open_board(edited)
  expect tab.has_text(css("main"), "Your saved board couldn't be read, so this is the sample.")
  expect tab.is_visible("Amara is in")
}

test "Undo reaches back fifty changes" {
  set_time_limit(120s)
  tab = open_board(three_ready(), day: 1)
  for _ in 0..51 { tab.click("Ada is in") }
  for _ in 0..50 {
    expect tab.is_enabled("Undo")
    tab.click("Undo")
  }

  expect tab.is_disabled("Undo") and tab.attribute("Ada is in", "aria-pressed") == "false"
}
