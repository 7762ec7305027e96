// Merging two cards, from the form of the one that goes.
import json
import test_tabs { BrowserTab, css, role }
import ../page_fixtures {
  click_through, days_by_part, downloaded, lane, merge, on_pair, on_the_board,
  open_in_fresh_browser, open_saved, pick_to_merge, saved_board, saved_text, take_back_pairs,
  ticked,
}
import ../rules/boards { Board }
import ../rules/cards { Stage }
import ../rules/fixtures {
  ada, after_monday, ben, cy, di, march, money_back, money_back_in_review, record, refunds,
  three_ready,
}

with test_tabs

const menu = "Merge into another card"

fn offers(tab: BrowserTab, title: Str) -> List<Text> {
  tab.click("Edit {title}")
  tab.click(menu)
  found = tab.texts(css("[role=menuitem]"))
  tab.press("escape")
  tab.click("Cancel")
  found
}

test "a merge asks first, is one Undo step, and survives a reload and a download" {
  set_time_limit(120s)
  tab = on_the_board(three_ready(), day: 1)
  expect offers(tab, "Money back") == ["Refunds Ready", "Filters Ready"]
  tab.click("Edit Money back")
  pick_to_merge(tab, "Refunds")
  expect tab.is_visible("Merge “Money back” into “Refunds”?")
  expect tab.screen().contains("“Refunds” stays, and gains the parts and builders of “Money back”")
  tab.click(css("dialog:not([aria-label=Card]) button", text: "Cancel"))
  expect saved_text(tab) == json.encode(three_ready())

  merged: List<Text> = ["Refunds", "Billing", "Emails", "Filters", "Search"]
  pick_to_merge(tab, "Refunds")
  tab.click("Merge")
  expect lane(tab, :ready) == merged and not tab.is_visible("Edit card")
  tab.click("Undo")
  expect lane(tab, :ready)
    == ["Refunds", "Billing", "Filters", "Search", "Money back", "Billing", "Emails"]
  expect saved_text(tab) == json.encode(three_ready()) and tab.is_disabled("Undo")
  tab.click("Redo")
  tab.reload()
  expect lane(tab, :ready) == merged

  expect lane(open_in_fresh_browser(downloaded(tab)), :ready) == merged
}

test "the picked card keeps its place, and edits on the form aren't saved" {
  tab = on_the_board(three_ready(), day: 1)
  tab.click("Edit Refunds")
  tab.type("Title", "Returns")
  tab.type("Parts of the product", "Maps")
  tab.click(role(:checkbox, "Cy"))
  tab.type("Reserved reviewer", "Di")
  pick_to_merge(tab, "Money back")
  expect tab.is_visible("Merge “Refunds” into “Money back”?")
  tab.click("Merge")
  expect lane(tab, :ready) == ["Filters", "Search", "Money back", "Billing", "Emails"]

  var expected = three_ready()
  expected.cards[0].is_removed = true
  expect saved_text(tab) == json.encode(expected)
  tab.click("Undo")
  expect saved_text(tab) == json.encode(three_ready())
}

test "canceling the question leaves the form open, with its edits" {
  tab = on_the_board(three_ready(), day: 1)
  tab.click("Edit Refunds")
  tab.type("Title", "Returns")
  pick_to_merge(tab, "Money back")
  tab.press("escape")
  expect tab.value("Title") == "Returns"
  expect saved_text(tab) == json.encode(three_ready())
}

test "the picked card takes over a reservation, unless it has its own" {
  var board = three_ready()
  board.cards[2].reserved_reviewer = di
  has_its_own = each(false, true)
  if has_its_own { board.cards[0].reserved_reviewer = cy }
  tab = on_the_board(board, day: 1)
  merge(tab, "Money back", "Refunds")
  tab.click(role(:tab, "Pairs"))
  name = if has_its_own { "Cy" } else { "Di" }
  expect on_pair(tab, "Refunds", ".reservation") == ["{name} is reserved to review it."]
  expect on_pair(tab, "Filters", ".who b").has(name)
}

test "the picked card stays in Building, and its days count for the parts that it gains" {
  tab = on_the_board(after_monday(board: three_ready()), day: 2)
  merge(tab, "Money back", "Refunds")
  expect lane(tab, :building) == ["Refunds", "Billing", "Emails", "Filters", "Search"]
  expect lane(tab, :ready).is_empty()
  expect days_by_part(tab) == ["1.0 1.0 – –", "– – 1.0 1.0", "1.0 1.0 – –"]
}

test "days on the card that went count in Knowledge as they did" {
  var board = three_ready()
  record(edit board, march(1), [(ada, refunds), (ben, refunds)])
  record(edit board, march(2), [(ada, money_back), (ben, money_back)])
  board.cards[2].stage = :building
  tab = on_the_board(board, day: 3)
  expected: List<Text> = ["2.0 2.0 – –", "– – – –", "1.0 1.0 – –"]
  expect days_by_part(tab) == expected
  tab.click("Board")
  merge(tab, "Refunds", "Money back")
  expect days_by_part(tab) == expected
  tab.reload()
  expect days_by_part(tab) == expected
  tab.click("Board")
  expect lane(tab, :ready) == ["Filters", "Search"]
}

test "a card in Done, a new card and the last card left have no merge" {
  var board = three_ready()
  board.cards[1].stage = :done
  tab = on_the_board(board, day: 1)
  expect offers(tab, "Money back") == ["Refunds Ready"]
  for button in ["Edit Filters", "Add a card", "Edit Refunds"] {
    if button == "Edit Refunds" { merge(tab, "Money back", "Refunds") }
    tab.click(button)
    expect tab.is_visible("Title") and not tab.is_visible(menu)
    tab.click("Cancel")
  }
}

test "cards are offered with their stages, in the order of the columns" {
  var board = after_monday(board: three_ready())
  board.cards[0].stage = :review
  tab = on_the_board(board, day: 2)
  expect offers(tab, "Money back") == ["Filters Building", "Refunds Review"]
  expect offers(tab, "Refunds") == ["Money back Ready", "Filters Building"]
}

test "a reviewer who built the card that went is replaced, until the merge is undone" {
  var board = after_monday(board: three_ready())
  board.cards[0].ticked_builders = [cy]
  (board.cards[2].stage, board.cards[2].reserved_reviewer) = (:review, ada)
  tab = on_the_board(board, day: 2)
  merge(tab, "Refunds", "Money back")
  expect tab.is_visible("Counting Ada as a builder voids their reservation to review it.")
  tab.click("Merge")
  expect tab.texts(css(".reviewer .name")) == ["Di reviews"]
  expect tab.texts(css(".void")) == ["The reservation is void: Ada counts as a builder."]
  tab.click("Edit Money back")
  expect tab.is_checked("Ben") and tab.is_disabled("Ben")
  tab.click("Cancel")

  tab.click("Undo")
  expect saved_text(tab) == json.encode(board)
  expect tab.texts(css(".reviewer .name")) == ["Ada reviews"]
}

test "one of yesterday's pair on the card that went stays on the merged card" {
  tab = on_the_board(after_monday(board: three_ready()), day: 2)
  merge(tab, "Refunds", "Money back")
  tab.click(role(:tab, "Pairs"))
  expect on_pair(tab, "Money back", ".who").count(it => it is "Ada stays" | "Ben stays") == 1
}

test "today's confirmed pairs stay as they were, and can be chosen again or taken back" {
  tab = on_the_board(after_monday(board: three_ready()), day: 1)
  merge(tab, "Refunds", "Filters")
  expect tab.texts(css(".crew")) == ["Today: Cy and Di"]
  tab.click(role(:tab, "Pairs"))
  expect on_pair(tab, "Refunds", ".who b") == ["Ada", "Ben"]
  expect tab.has_text(css("main"), "People or cards have changed since these pairs were confirmed.")

  if each(true, false) {
    tab.click(css(".notice button", text: "Pair again"))
    expect tab.texts(css(".pair h3")) == ["Filters", "Money back"]
  } else {
    take_back_pairs(tab)
    tab.click("Board")
    expect tab.count(css(".builders")) == 0
  }
}

test "a board that was saved before cards could be merged still opens" {
  text = json.encode(after_monday(board: three_ready())).replace(`,"before_merges":null`, "")
  expect not text.contains("before_merges")
  tab = open_saved(text, day: 2)
  tab.click("Board")
  merge(tab, "Refunds", "Money back")
  expect tab.attribute(css(".lane-ready .builders"), "aria-label") == "Built by Ada and Ben"
}

test "merging into a card in Review asks who built the card that goes, as one Undo step" {
  set_time_limit(120s)
  board = money_back_in_review()
  tab = on_the_board(board, day: 1)
  merge(tab, "Refunds", "Money back")
  expect tab.is_visible("Who built Refunds?") and ticked(tab) == ["Ada", "Ben"]
  tab.click("Cancel")
  expect tab.is_visible("Edit card") and saved_text(tab) == json.encode(board)

  pick_to_merge(tab, "Money back")
  tab.click("Merge")
  tab.click("Merge")
  expect lane(tab, :review) == ["Money back", "Billing", "Emails"] and lane(tab, :building) == []
  expect tab.has_text(css(".reviewer"), "No reviewer exists") and not tab.is_visible("Edit card")
  tab.click("Undo")
  expect saved_text(tab) == json.encode(board) and tab.is_disabled("Undo")

  merge(tab, "Refunds", "Money back")
  tab.click("Ben")
  tab.click("Merge")
  expect tab.texts(css(".reviewer .name")) == ["Ben reviews"]
}

test "the card in Review keeps its own builders, and a card that's there already isn't asked about" {
  var board = three_ready()
  record(edit board, march(1), [(ada, refunds), (ben, refunds)])
  stage = each(Stage.ready, Stage.building, Stage.review)
  (board.cards[0].stage, board.cards[1].stage, board.cards[2].stage) = (:review, :done, stage)
  for at in [1, 3] { board.people[at].mark_away(march(2)) }
  tab = on_the_board(board, day: 2)
  merge(tab, "Money back", "Refunds")
  if stage == :review {
    expect tab.count(css("dialog")) == 0 and tab.texts(css(".reviewer .name")) == ["Cy reviews"]
    return
  }

  expect tab.is_visible("Who built Money back?") and ticked(tab) == ["Ada", "Cy"]
  if each(false, true) { tab.click("Ada") }
  tab.click("Merge")
  expect tab.has_text(css(".reviewer"), "No reviewer today")
  expect tab.attribute(css(".lane-review .builders"), "aria-label") == "Built by Ada, Ben, and Cy"
}

test "the confirmed builders of a card that's merged into Review outlast their pairs" {
  var board = after_monday(board: three_ready())
  board.cards[2].stage = :review
  tab = on_the_board(board, day: 1)
  merge(tab, "Refunds", "Money back")
  expect ticked(tab) == ["Ada", "Ben"] and tab.is_disabled("Ada")
  click_through(tab, "Merge/Pairs")
  take_back_pairs(tab)
  tab.click("Board")
  expect tab.attribute(css(".builders"), "aria-label") == "Built by Ada and Ben"
}

test "Escape closes only the question of who built it, and the form can then be saved" {
  var board = money_back_in_review()
  tab = on_the_board(board, day: 1)
  tab.click("Edit Refunds")
  tab.type("Title", "Returns")
  pick_to_merge(tab, "Money back")
  tab.click("Merge")
  question = "It's joining “Money back”, which is in Review and keeps its own builders."
  expect tab.is_visible(question)
  tab.press("escape")
  expect not tab.is_visible(question) and tab.value("Title") == "Returns"

  tab.click("Save")
  board.cards[0].title = "Returns"
  expect lane(tab, :building) == ["Returns", "Billing"] and saved_board(tab) == board
}
