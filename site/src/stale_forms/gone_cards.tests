// A form or a question can stay open while another tab takes its card off the board, or undoes the
// adding of its card or person.
import json
import test_tabs { css, open_tab }
import ../page_fixtures { click_through, open_board, pick_to_merge, save_elsewhere, saved_text }
import ../rules/boards { Board }
import ../rules/cards { Stage }
import ../rules/fixtures { ada, ben, three_ready }

with test_tabs

const nothing_was_saved = "That card is no longer on the board, so nothing was saved."

test "an answer or an edit for a card that has gone changes nothing, and the page says so" {
  set_time_limit(120s)
  var board = three_ready()
  board.cards[0].stage = :building
  (board.cards[2].stage, board.cards[2].ticked_builders) = (:review, [ada, ben])
  tab = open_board(board, day: 1)
  answer = each("Send to Review", "Save")
  if answer == "Save" {
    click_through(tab, "Board/Edit Refunds")
    tab.type("Reserved reviewer", "Di")
    tab.type("Parts of the product", "Maps")
    tab.press("enter")
  } else {
    click_through(tab, "Board/Send Refunds to Review/Cy")
  }

  other = open_tab("/?screen=board")
  other.click("Edit Refunds")
  if each(true, false) {
    other.click("Remove card")
  } else {
    pick_to_merge(other, "Money back")
    click_through(other, "Merge/Merge")
  }

  saved = saved_text(other)
  expect other.texts(css(".lane h3")) == ["Filters", "Money back"]
  tab.click(answer)
  expect saved_text(tab) == saved and tab.is_visible(nothing_was_saved)
}

// Each way to change Refunds, with the clicks that lead up to it and the one that would save.
table Way | stage: Stage | clicks: Str                    | last_click: Str {
  save    | :building    | "Board/Edit Refunds/Cy"        | "Save"
  remove  | :building    | "Board/Edit Refunds"           | "Remove card"
  answer  | :building    | "Board/Send Refunds to Review" | "Send to Review"
  send_on | :ready       | "Board"                        | "Send Refunds to Building"
  pick    | :review      | "Board/Reviewer of Refunds"    | "Di"
}

test "every control on a card says so if the card went before this tab heard of it" {
  set_time_limit(120s)
  way = each(Way.all)
  var board = three_ready()
  board.cards[0].stage = way.stage
  tab = open_board(board, day: 1)
  click_through(tab, way.clicks)

  // A form puts back a card that Undo has taken away, as the next test shows.
  is_undone = way != :save and each(false, true)
  if is_undone { _ = board.cards.remove(0) } else { board.cards[0].is_removed = true }
  save_elsewhere(tab, board, is_heard: false)
  tab.click(way.last_click)
  expect saved_text(tab) == json.encode(board) and tab.is_disabled("Undo")
  expect tab.is_visible(nothing_was_saved) and not tab.texts(css(".lane h3")).has("Refunds")
}

test "a form doesn't save to a newcomer after Undo has taken away its own card or person" {
  (screen, button, field, names) = each(
    ("board", "Add a card", "Title", ".lane-ready h3"),
    ("team", "Add a person", "Name", ".profile h2"),
  )
  tab = open_board(Board {})
  tab.visit("/?screen={screen}")
  other = open_tab("/?screen={screen}")
  other.click(button)
  other.type(field, "First")
  other.click("Save")
  tab.click("Edit First")

  other.click("Undo")
  other.click(button)
  other.type(field, "Second")
  other.click("Save")
  tab.type(field, "Third")
  tab.click("Save")
  expect tab.texts(css(names)) == ["Second", "Third"]
}
