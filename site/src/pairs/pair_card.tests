import test_tabs { BrowserTab, css, role, wait }
import ../page_fixtures { on_pair, open_board }
import ../rules/fixtures { march, one_reviewer_each, small_board }

with test_tabs

fn warning(names: Str) -> Text {
  "This would leave no reviewer: only {names} could still review it."
}

fn swap_di_onto_refunds(tab: BrowserTab) {
  partner = on_pair(tab, "Refunds", ".who b").first_where(it => it != "Ada") else panic("a pair")
  tab.click("Move Di")
  expect tab.has_text("Swap with {partner}", "would leave Refunds with no reviewer")
  tab.click("Swap with {partner}")
}

test "pairs that save each card's last reviewer have no warning" {
  tab = open_board(one_reviewer_each(), day: 3)
  expect on_pair(tab, "Refunds", ".who b").has("Ada")
    and on_pair(tab, "Filters", ".who b").has("Di")
  expect tab.count(css(".pair")) == 2 and tab.count(css(".who")) == 4
  expect tab.count(css(".notice")) == 0
}

test "a swap that uses up a card is allowed, with warnings until there's nobody left to use up" {
  tab = open_board(one_reviewer_each(), day: 3)
  swap_di_onto_refunds(tab)
  expect on_pair(tab, "Refunds", ".used-up") == [warning("Di")]
  expect on_pair(tab, "Filters", ".used-up") == []

  tab.click("Confirm pairs")
  expect tab.is_visible("These pairs are confirmed.") and tab.count(css(".used-up")) == 0
  tab.click("Board")
  expect tab.has_text(css(".ticket", showing: "Refunds"), "No reviewer exists")

  wait(24h)
  tab.click(role(:tab, "Pairs"))
  expect tab.texts(css("h1")) == ["Thursday, Mar 4"] and tab.count(css(".who")) == 4
  expect tab.count(css(".used-up")) == 0
}

test "the menu names only the cards that the pairs don't use up already" {
  tab = open_board(one_reviewer_each(), day: 3)
  swap_di_onto_refunds(tab)
  tab.click("Move Ada")
  expect tab.attribute("Swap with Cy", "aria-description") == "would leave Filters with no reviewer"
  expect tab.is_enabled("Swap with Cy")
  tab.press("escape")
  tab.click("Move Cy")
  expect tab.texts(css("[aria-label='Move to Receipts']")) == ["Move to Receipts"]
}

test "a team of two is warned about a new card, unless others who could review are only away" {
  var board = small_board()
  board.cards.truncate(1)
  board.cards[0].stage = :ready
  are_others_away = each(false, true)
  for edit person in board.people[2..] {
    if are_others_away { person.mark_away(march(1)) } else { person.has_left = true }
  }

  tab = open_board(board, day: 1)
  expect on_pair(tab, "Refunds", ".who b") == ["Ada", "Ben"]
  expected: List<Text> = if are_others_away { [] } else { [warning("Ada and Ben")] }
  expect tab.texts(css(".used-up")) == expected
}

test "a forecast warns on the day that would use up a card, and not before or after" {
  var board = one_reviewer_each()
  board.cards.truncate(1)
  for edit person in board.people[1..3] { person.mark_away(march(4)) }
  tab = open_board(board, day: 3)
  expect tab.count(css(".used-up")) == 0
  tab.click("Next day")
  expect tab.texts(css(".used-up")) == [warning("Di")]
  tab.click("Next day")
  expect tab.count(css(".pair")) == 1 and tab.count(css(".used-up")) == 0
}

test "pairing again warns too" {
  var board = one_reviewer_each()
  board.cards.truncate(1)
  tab = open_board(board, day: 3)
  tab.click("Confirm pairs")
  tab.click("Ben is in")
  tab.click("Cy is in")
  tab.click("Pair again")
  expect tab.texts(css(".used-up")) == [warning("Di")]
}
