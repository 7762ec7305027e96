import json
import test_tabs { BrowserTab, css, role }
import ../page_fixtures { on_pair, on_the_board, reserve, saved_text }
import ../rules/boards { Board }
import ../rules/fixtures { after_monday, cy, di, march }

with test_tabs

const field = "Reserved reviewer"

fn with_di_reserved() -> Board {
  var board = after_monday()
  board.cards[0].reserved_reviewer = di
  board
}

fn choices(tab: BrowserTab) -> List<Text> { tab.texts(css("select option")) }

fn lines(tab: BrowserTab) -> List<Text> { tab.texts(css(".ticket :is(.reservation, .notice)")) }

test "a reviewer is reserved, changed and released on the form, and shown on the card and its pair" {
  var board = after_monday()
  board.cards[0].stage = each(:ready, :building)
  board.cards.truncate(2)
  tab = on_the_board(board, day: 2)
  for name in ["Di", "Cy", "Nobody"] {
    reserve(tab, name, "Refunds")
    expected: List<Text> = if name == "Nobody" { [] } else { ["{name} is reserved to review it."] }
    expect lines(tab) == expected
    tab.click(role(:tab, "Pairs"))
    expect on_pair(tab, "Refunds", ".reservation") == expected
    expect not on_pair(tab, "Refunds", ".who b").has(name)
    tab.click("Board")
  }
}

test "a reservation is saved with the rest of the form, as one step" {
  tab = on_the_board(after_monday(), day: 2)
  tab.click("Edit Refunds")
  tab.type(field, "Di")
  tab.click("Cancel")
  expect lines(tab) == [] and tab.is_disabled("Undo")

  tab.click("Edit Refunds")
  tab.type("Title", "Returns")
  tab.type(field, "Di")
  tab.click("Save")
  expect lines(tab) == ["Di is reserved to review it."]
  tab.click("Undo")
  expect saved_text(tab) == json.encode(after_monday()) and tab.is_disabled("Undo")
}

test "only possible reviewers are offered, in or away, going by the form's own ticks" {
  var board = after_monday()
  board.cards[0].ticked_builders = [cy]
  board.people[3].mark_away(march(2))
  tab = on_the_board(board, day: 2)
  tab.click("Edit Refunds")
  expect choices(tab) == ["Nobody", "Di"]
  tab.click(role(:checkbox, "Cy"))
  tab.click(role(:checkbox, "Di"))
  expect choices(tab) == ["Nobody", "Cy"]
}

test "a new card can have a reviewer reserved, but one in Review or Done has no such field" {
  var board = after_monday()
  board.cards[0].stage = each(:review, :done)
  tab = on_the_board(board, day: 2)
  tab.click("Add a card")
  tab.type("Title", "Pins")
  tab.type(field, "Ben")
  tab.click("Save")
  expect lines(tab) == ["Ben is reserved to review it."]
  tab.click("Edit Refunds")
  expect not tab.is_visible(field)
}

test "ticking the reserved person voids the reservation, until they're unticked" {
  tab = on_the_board(with_di_reserved(), day: 2)
  tab.click("Edit Refunds")
  expect tab.count(css("dialog .notice")) == 0
  tab.click(role(:checkbox, "Di"))
  expect tab.texts(css("dialog .notice"))
    == ["Counting Di as a builder voids their reservation to review it."]
  expect choices(tab) == ["Nobody", "Cy", "Di (void)"] and tab.value(field) == "4"
  tab.click("Save")
  expect lines(tab)
    == ["The reservation is void: Di counts as a builder.", "Only Cy could review it."]

  tab.click("Edit Refunds")
  tab.click(role(:checkbox, "Di"))
  expect tab.value(field) == "4"
  tab.click("Save")
  expect lines(tab) == ["Di is reserved to review it."]
}

test "a leaver's reservation is void, and Undo brings it back" {
  tab = on_the_board(with_di_reserved(), day: 2)
  tab.click("Team")
  tab.click("Remove Di from the team")
  tab.click("Board")
  expect lines(tab) == ["The reservation is void: Di has left.", "Only Cy could review it."]
  tab.click("Undo")
  expect lines(tab) == ["Di is reserved to review it."]
}

test "a void reservation is shown until it's changed or released, or the card is done" {
  var board = with_di_reserved()
  board.people[3].has_left = true
  tab = on_the_board(board, day: 2)
  tab.click("Edit Refunds")
  tab.type("Parts of the product", "Maps")
  tab.click("Save")
  expect tab.count(css(".void")) == 1

  match each("Cy", "Nobody", "done") {
    "done" => {
      tab.click("Send Refunds to Review")
      tab.click("Send to Review")
      expect tab.count(css(".void")) == 1
      tab.click("Send Refunds to Done")
    }
    name => reserve(tab, name, "Refunds")
  }

  expect tab.count(css(".void")) == 0
}
