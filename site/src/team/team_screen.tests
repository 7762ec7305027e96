import json
import test_tabs { css, role }
import time { Date }
import ../page_fixtures { clear_the_sample, click_through, monday_board, open_board, saved_text }
import ../rules/fixtures { march, three_ready }
import ../rules/people { Absence }

with test_tabs

test "a new team replaces the sample" {
  tab = test_tabs.open_tab("/?screen=team")
  clear_the_sample(tab)
  tab.click("Add a person")
  tab.type("Name", "Zoe")
  tab.type("Starts", "18:00")
  expect tab.is_visible("They have to start before they finish.") and tab.is_disabled("Save")
  tab.type("Finishes", "22:30")
  tab.click("Fri")
  tab.click("Save")
  expect tab.texts(css(".schedule")) == ["18:00–22:30 · Mon Tue Wed Thu"]
  tab.click("Add a person")
  tab.type("Name", " zoe")
  expect tab.is_visible("Someone already has that name.") and tab.is_disabled("Save")
}

test "nobody is paired who has time off or has left" {
  tab = open_board(monday_board())
  tab.click("Team")
  tab.click("Add time off for Ada")
  tab.type("Last day", "2027-03-01")
  expect tab.is_disabled("Save")
  tab.type("Last day", "2027-03-10")
  tab.click("Save")
  expect tab.is_visible("Cancel Ada's time off, Mar 8 to Mar 10")
  tab.click("Remove Cy from the team")
  tab.click(role(:tab, "Pairs"))
  expect tab.texts(css(".pair .who")) == ["Ben stays", "Di stays"]
}

test "time off can be canceled, and someone who left can be brought back" {
  var board = monday_board()
  board.people[0].mark_away(march(8))
  board.people[0].mark_away(march(10))
  board.people[2].has_left = true
  tab = open_board(board)
  tab.click("Team")
  tab.click("Cancel Ada's time off, Mar 8")
  expect tab.count(css(".profile .notice")) == 1 and tab.is_visible("Cancel Ada's time off, Mar 10")
  tab.click("Bring back Cy")
  tab.click(role(:tab, "Pairs"))
  expect tab.texts(css(".pair .who b")) == ["Ada", "Di", "Cy", "Ben"]
}

test "renaming someone keeps their hours, their weekdays and what they know" {
  var board = monday_board()
  board.people[3].weekdays = [1, 3, 6]
  tab = open_board(board, day: 10)
  tab.click("Team")
  tab.click("Edit Di")
  tab.type("Name", "Dinah")
  tab.click("Save")
  board.people[3].name = "Dinah"
  expect saved_text(tab) == json.encode(board)
}

test "someone who was added to the sample isn't erased by one stray click" {
  tab = test_tabs.open_tab("/?screen=team")
  tab.click("Add a person")
  tab.type("Name", "Zoe")
  tab.click("Save")
  tab.click("Clear it and start your own")
  tab.click("Cancel")
  tab.reload()
  expect tab.texts(css(".profile h2")).has("Zoe")
}

test "time off in another year shows its year" {
  tab = open_board(monday_board())
  tab.click("Team")
  tab.click("Add time off for Ben")
  tab.type("Last day", "2028-03-12")
  tab.type("First day", "2028-03-08")
  tab.click("Save")
  expect tab.has_text(css(".profile .notice"), "Away Mar 8, 2028 to Mar 12, 2028")
}

test "time off shows its years just when either date is outside this year" {
  (first_year, last_year, expected) = each(
    (2027, 2027, "Apr 5 to Apr 9"),
    (2026, 2027, "Apr 5, 2026 to Apr 9, 2027"),
    (2027, 2028, "Apr 5, 2027 to Apr 9, 2028"),
    (2026, 2028, "Apr 5, 2026 to Apr 9, 2028"),
    (2028, 2028, "Apr 5, 2028 to Apr 9, 2028"),
  )

  var board = monday_board()
  board.people[0].absences = [Absence { first: april(5, first_year), last: april(9, last_year) }]
  board.people[1].mark_away(april(6, 2027))
  board.people[2].mark_away(april(6, 2028))
  tab = open_board(board)
  tab.click("Team")
  expect tab.texts(css(".profile .notice"))
    == [expected, "Apr 6", "Apr 6, 2028"].map(dates => "Away {dates} Cancel")
}

fn april(day: Int, year: Int) -> Date { Date.of(year, 4, day) else panic("not a day in April") }

test "the name of someone who has left is still taken" {
  tab = open_board(three_ready(), day: 1)
  click_through(tab, "Team/Remove Di from the team/Add a person")
  tab.type("Name", "di")
  expect tab.is_visible("Someone already has that name.") and tab.is_disabled("Save")
}
