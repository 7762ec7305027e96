import json
import test_tabs { BrowserTab, css, role }
import ../page_fixtures {
  click_through, on_the_board, open_board, open_saved, save_elsewhere, saved_board, take_back_pairs,
  ticked,
}
import ../rules/boards { Board }
import ../rules/fixtures {
  ada, after_monday, after_swapping, ben, cy, di, filters, march, record, refunds, set_stage,
  small_board, three_ready,
}

with test_tabs

fn offered(tab: BrowserTab) -> List<Text> {
  tab.click("Reviewer of Refunds")
  names = tab.texts(role(:option))
  tab.press("escape")
  names
}

fn ask_about_refunds(tab: BrowserTab) {
  tab.click("Board")
  tab.click("Send Refunds to Review")
}

test "a pair that was proposed but never confirmed isn't offered to review its own card" {
  tab = open_board(small_board(), day: 1)
  expect tab.texts(css(".pair:first-child :is(h3, .who b)")) == ["Refunds", "Ada", "Ben"]
  ask_about_refunds(tab)
  expect ticked(tab) == ["Ada", "Ben"]
  expect tab.has_text(css("dialog"), "aren't confirmed yet, but they have Ada and Ben on this card")
  tab.click("Cancel")
  expect saved_board(tab) == small_board() and tab.is_disabled("Undo")

  tab.click("Send Refunds to Review")
  tab.click("Send to Review")
  expect offered(tab) == ["Cy", "Di"]
  tab.click("Undo")
  expect saved_board(tab) == small_board() and tab.is_disabled("Undo")

  tab.click("Send Refunds to Review")
  tab.click("Ada")
  tab.click("Send to Review")
  expect offered(tab) == ["Ada", "Cy", "Di"]
}

test "confirmed builders are locked, and ticking the others adds no knowledge" {
  tab = open_board(after_monday(), day: 1)
  tab.click("Knowledge")
  grid = tab.texts(css(".days"))
  tab.click("Board")
  tab.drag(css("h3", text: "Refunds"), css(".lane-review ul"))
  expect ticked(tab) == ["Ada", "Ben"] and tab.is_disabled("Ada") and tab.is_disabled("Ben")
  expect tab.count(css("dialog .notice")) == 0
  tab.click("Cy")
  tab.click("Di")
  tab.click("Send to Review")
  expect tab.has_text(css(".reviewer"), "No reviewer exists")
  tab.click("Knowledge")
  expect tab.texts(css(".days")) == grid
}

test "a card that's dragged in from any stage waits for the answer, and lands where it was put" {
  var board = after_monday()
  set_stage(edit board, refunds, :review)
  set_stage(edit board, filters, each(:ready, :building, :done))
  tab = on_the_board(board, day: 1)
  tab.drag(css("h3", text: "Filters"), css("h3", text: "Refunds"))
  expect tab.is_visible("Who built Filters?") and saved_board(tab) == board
  tab.click("Send to Review")
  expect tab.texts(css(".lane-review h3")) == ["Filters", "Refunds"]
  tab.click("Undo")
  expect saved_board(tab) == board
}

test "reordering Review asks nothing, and doesn't bring back a card that has just left it" {
  var board = after_monday()
  for card in [refunds, filters] { set_stage(edit board, card, :review) }
  tab = on_the_board(board, day: 1)
  has_left = each(false, true)
  if has_left {
    set_stage(edit board, filters, :building)
    save_elsewhere(tab, board, is_heard: false)
  }

  tab.drag(css("h3", text: "Filters"), css("h3", text: "Refunds"))
  expect not tab.is_visible("Send to Review")
  expected: List<Text> = if has_left { ["Refunds"] } else { ["Filters", "Refunds"] }
  expect tab.texts(css(".lane-review h3")) == expected
}

test "the ticks follow today's changes by hand, whichever day the pairs screen was left on" {
  tab = open_board(small_board(), day: 2)
  tab.click("Move Ada")
  tab.click("Swap with Di")
  if each(true, false) { tab.click(each("Previous day", "Next day")) }
  ask_about_refunds(tab)
  expect ticked(tab) == ["Ben", "Di"]
}

test "pairs that are being chosen again count as unconfirmed" {
  tab = open_board(after_monday(), day: 1)
  tab.click("Change pairs")
  tab.click("Pair again for the rest of the day")
  tab.click("Move Ada")
  tab.click("Swap with Di")
  ask_about_refunds(tab)
  expect ticked(tab) == ["Ada", "Ben", "Di"] and tab.is_enabled("Di")
  expect tab.has_text(css("dialog"), "they have Di on this card")
}

test "someone who was ticked on the card's form starts ticked, and can be unticked" {
  var board = after_monday()
  board.cards[0].ticked_builders = [cy]
  tab = open_board(board, day: 1)
  ask_about_refunds(tab)
  expect ticked(tab) == ["Ada", "Ben", "Cy"]
  tab.click("Cy")
  tab.click("Send to Review")
  expect offered(tab) == ["Cy", "Di"]
}

test "builders who were shown ticked stay builders when their pairs are taken back" {
  set_time_limit(120s)
  tab = open_board(three_ready(), day: 1)
  expect tab.texts(css(".pair :is(h3, .who b)")) == ["Refunds", "Ada", "Ben", "Filters", "Cy", "Di"]
  tab.click("Confirm pairs")
  ask_about_refunds(tab)
  click_through(tab, "Send to Review/Pairs")
  take_back_pairs(tab)
  tab.click("Board")
  expect offered(tab) == ["Cy", "Di"]
  tab.reload()
  expect offered(tab) == ["Cy", "Di"] and tab.texts(css(".reviewer .name")) == ["Cy reviews"]
  expect tab.texts(css(".lane-ready h3")) == ["Filters", "Money back"]
  expect tab.count(css(".builders")) == 1 and tab.count(css(".lane-review .builders")) == 1

  tab.click("Knowledge")
  expect tab.texts(css(".days")) == List.filled(12, Text("–"))
  click_through(tab, "Board/Edit Refunds/Ada/Save")
  expect offered(tab) == ["Ada", "Cy", "Di"]
}

// What may become of a card once the team has said who built it.
table Afterward | clicks: Str            | title: Str {
  stays         | "Board"                | "Refunds"
  finished      | "Send Refunds to Done" | "Refunds"
  merged        | "Edit Refunds/Merge into another card/Filters/Merge" | "Filters"
}

test "whoever was shown ticked outlasts every day's pairs, wherever the card has gone since" {
  set_time_limit(120s)
  afterward = each(Afterward.all)
  var board = small_board()
  record(edit board, march(1), [(ada, refunds), (ben, refunds)])
  record(edit board, march(1), [(ada, refunds), (di, filters)])
  board.cards[0].ticked_builders = [cy]
  tab = open_board(board, day: 1)
  ask_about_refunds(tab)
  shown = ticked(tab)
  expect shown == ["Ada", "Ben", "Cy"]

  // Another tab may take the pairs back first, before this one hears of it.
  is_overtaken = each(false, true)
  if is_overtaken {
    save_elsewhere(tab, Board { ..board, sessions: [] }, is_heard: false)
  }

  click_through(tab, "Send to Review/{afterward.clicks}")
  if not is_overtaken {
    tab.click("Pairs")
    for _ in board.sessions { take_back_pairs(tab) }
    tab.click("Board")
  }

  tab.click("Edit {afterward.title}")
  expect saved_board(tab).sessions.is_empty() and ticked(tab) == shown
}

test "saying who built a card doesn't change how their days are shown" {
  tab = open_board(after_swapping(), day: 2)
  tuesday = tab.texts(css(".who"))
  expect tuesday.has("Di joins")
  ask_about_refunds(tab)
  click_through(tab, "Send to Review/Pairs")
  expect tab.texts(css(".who")) == tuesday
  tab.click("Previous day")
  expect tab.texts(css(".who")) == ["Ada starts", "Ben starts", "Cy starts", "Di starts"]
}

test "a card that was in Review before ticks were deferred keeps its builders, as the question says" {
  var board = after_monday()
  set_stage(edit board, refunds, :review)
  text = json.encode(board).replace(`"named_builders":[],`, "")
  expect text != json.encode(board)
  tab = open_saved(text, day: 1)
  click_through(tab, "Change pairs/Take back these pairs")
  expect tab.has_text(
    css("dialog"),
    "ticked on a card, or when it went to Review, stays a builder.",
  )
  tab.click("Take them back")
  expect offered(tab) == ["Cy", "Di"]
}
