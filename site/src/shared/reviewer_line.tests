import test_tabs { BrowserTab, css, role }
import ../page_fixtures {
  downloaded, on_pair, on_the_board, open_board, open_in_fresh_browser, reserve,
}
import ../rules/boards { Board, HeadStart }
import ../rules/fixtures { after_monday, billing, cy, di, march }

with test_tabs

// Cy knows Refunds' part, and so is the first choice to review it.
fn cy_knows_billing() -> Board {
  head_starts: List<HeadStart> = [HeadStart { person: cy, part: billing, date: march(1) }]
  Board { ..after_monday(), head_starts }
}

fn in_review() -> BrowserTab {
  var board = cy_knows_billing()
  board.cards[0].stage = :review
  tab = on_the_board(board, day: 2)
  expect reviewer(tab) == ["Cy reviews"]
  tab
}

fn reviewer(tab: BrowserTab) -> List<Text> { tab.texts(css(".reviewer .name")) }

fn reservations(tab: BrowserTab) -> List<Text> { tab.texts(css(".reservation, .void")) }

fn send_back(tab: BrowserTab, stage: Str) {
  tab.drag(css("h3", text: "Refunds"), css(".lane-{stage} h3"))
  expect tab.texts(css(".lane-{stage} h3")).has("Refunds")
}

test "someone who's reserved while away is kept off the card, and reviews it whenever they're in" {
  tab = open_board(cy_knows_billing(), day: 2)
  tab.click("Di is in")
  tab.click("Board")
  reserve(tab, "Di", "Refunds")
  tab.click(role(:tab, "Pairs"))
  tab.click("Di is in")
  loop {
    expect on_pair(tab, "Filters", ".who b").has("Di")
    expect on_pair(tab, "Refunds", ".reservation") == ["Di is reserved to review it."]
    if tab.is_disabled("Next day") { break }
    tab.click("Next day")
  }

  expect tab.texts(css("h1")) == ["Tuesday, Mar 9"]
  tab.click("Back to today")
  tab.click("Board")
  tab.click("Send Refunds to Review")
  if tab.is_checked("Cy") { tab.click("Cy") }
  tab.click("Send to Review")
  tab.click(role(:tab, "Pairs"))
  expect reviewer(tab) == ["Di reviews"]
  tab.click("Di is in")
  expect reviewer(tab) == ["Cy reviews"]
  expect reservations(tab) == ["Di is reserved to review it, but is away today."]
  tab.click("Di is in")
  expect reviewer(tab) == ["Di reviews"]
}

test "someone who was only proposed isn't reserved" {
  tab = in_review()
  expect reservations(tab) == []
  send_back(tab, "building")
  expect reservations(tab) == []
}

test "someone who's picked in Review stays reserved, after a reload and in a downloaded file" {
  (name, stage) = each(("Di", "building"), ("Cy", "ready"))
  expected: List<Text> = ["{name} is reserved to review it."]
  tab = in_review()
  tab.click("Reviewer of Refunds")
  tab.click(role(:option, name))
  send_back(tab, stage)
  expect reservations(tab) == expected
  tab.reload()
  expect reservations(tab) == expected

  expect reservations(open_in_fresh_browser(downloaded(tab))) == expected
}

test "the question of who built it notes that ticking the reserved person voids that" {
  var board = after_monday()
  board.cards[0].reserved_reviewer = di
  tab = on_the_board(board, day: 1)
  tab.click("Send Refunds to Review")
  expect not tab.has_text(css("dialog"), "voids")
  tab.click("Di")
  expect tab.has_text(css("dialog"), "Counting Di as a builder voids their reservation")
  tab.click("Send to Review")
  expect reservations(tab) == ["The reservation is void: Di counts as a builder."]
  tab.click("Reviewer of Refunds")
  expect tab.texts(role(:option)) == ["Cy"]
  tab.click(role(:option, "Cy"))
  expect reservations(tab) == ["Cy is reserved to review it."]
}
