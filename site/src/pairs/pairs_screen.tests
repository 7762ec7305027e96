import test_tabs { BrowserTab, css, role, wait }
import ../page_fixtures {
  monday_board, on_pair, open_board, save_elsewhere, saved_board, take_back_pairs,
}
import ../rules/boards { Board }
import ../rules/fixtures {
  ada, after_monday, ben, cy, di, filters, march, receipts, record, refunds,
}
import ../rules/people { Hours }

with test_tabs

test "the morning's pairs keep an anchor on each card, and say what they gain" {
  tab = open_board(monday_board())
  expect tab.texts(css("h1")) == ["Monday, Mar 8"]
  expect tab.texts(css(".pair h3")) == ["Refunds", "Filters"]
  expect tab.texts(css(".pair .who")) == ["Ada stays", "Di joins", "Cy stays", "Ben joins"]
  expect tab.texts(css(".notes li")) == [
    "Di learns Billing, which only Ada knows",
    "First time as a pair",
    "Together 13:00–17:00",
    "Ben learns Search from Cy",
    "First time as a pair",
    "Together 9:00–17:00",
  ]
}

test "when the anchor is away, yesterday's partner stays instead" {
  tab = open_board(monday_board())
  tab.click("Ada is in")
  expect tab.attribute("Ada is in", "aria-pressed") == "false"
  expect tab.texts(css(".pair:first-child .who"))[0] == "Ben stays"
  expect tab.count(css(".pair .who")) == 3 and tab.is_visible("Working alone")
  tab.click("Ada is in")
  expect tab.texts(css(".pair .who")) == ["Ada stays", "Di joins", "Cy stays", "Ben joins"]
}

test "the page names a card that nobody is left to build" {
  tab = open_board(monday_board())
  tab.click("Ada is in")
  tab.click("Ben is in")
  expect tab.texts(css(".pair .who")) == ["Cy stays", "Di stays"]
  expect tab.is_visible("Last paired 3 days before")
  expect tab.texts(css(".notice")) == ["In Building, with nobody on it: Refunds"]
  tab.click("Cy is in")
  tab.click("Di is in")
  expect tab.is_visible("Nobody is in on this day.") and tab.is_disabled("Confirm pairs")
}

test "confirmed pairs outlast a reload, and the next morning's follow from them" {
  tab = open_board(monday_board())
  notes = tab.texts(css(".notes li"))
  tab.click("Confirm pairs")
  tab.reload()
  expect tab.is_visible("These pairs are confirmed.") and tab.texts(css(".notes li")) == notes
  wait(16h)
  expect tab.texts(css("h1")) == ["Tuesday, Mar 9"] and tab.is_enabled("Confirm pairs")
  expect tab.texts(css(".pair .anchor")).size == 2
}

test "someone falls ill after the pairs are confirmed" {
  tab = open_board(monday_board())
  tab.click("Confirm pairs")
  tab.click("Ben is in")
  expect tab.count(css(".pair .who")) == 4
  tab.click("Pair again")
  tab.click("Keep the earlier pairs")
  tab.click("Pair again")
  tab.click("Confirm pairs")
  expect tab.texts(css(".pair .who b")) == ["Ada", "Di", "Cy"]
  expect tab.count(css(".notice")) == 0
}

test "pairs can be taken back, and that can be undone and redone" {
  tab = open_board(monday_board())
  tab.click("Confirm pairs")
  take_back_pairs(tab)
  expect tab.is_visible("Confirm pairs")
  tab.click("Undo")
  expect tab.is_visible("These pairs are confirmed.")
  tab.click("Redo")
  expect tab.is_visible("Confirm pairs")
}

test "pairs aren't confirmed if another tab has just sent one of them home" {
  var board = monday_board()
  tab = open_board(board)
  board.people[0].mark_away(march(8))
  save_elsewhere(tab, board, is_heard: false)
  tab.click("Confirm pairs")
  expect tab.is_visible("The board has just changed, so look over the pairs again.")
  expect not tab.texts(css(".pair .who b")).has("Ada")
}

test "Undo can't erase what another tab did" {
  tab = open_board(monday_board())
  other = test_tabs.open_tab("/")
  tab.click("Ada is in")
  other.click("Confirm pairs")
  expect tab.is_visible("These pairs are confirmed.") and tab.is_disabled("Undo")
}

test "a card that comes back from review keeps one of the pair who left it at midday" {
  var board = fixtures.small_board()
  record(edit board, march(8), [(ada, refunds), (ben, refunds), (cy, filters), (di, filters)])
  record(edit board, march(8), [(ada, receipts), (ben, receipts), (cy, filters), (di, filters)])
  fixtures.set_stage(edit board, receipts, :building)
  tab = open_board(board, day: 9)
  expect tab.texts(css(".pair h3")) == ["Refunds", "Filters", "Receipts"]
  stayers = tab.texts(css(".pair .who")).filter(text => text.ends_with("stays"))
  expect stayers.size == 3
  expect [stayers[0], stayers[2]].sorted() == ["Ada stays", "Ben stays"]
  expect tab.count(css(".notice")) == 0
}

test "taking pairs back doesn't remove later ones that another tab has just confirmed" {
  var board = monday_board()
  record(edit board, march(8), [(ada, refunds), (cy, filters)])
  tab = open_board(board)
  tab.click("Change pairs")
  tab.click("Take back these pairs")
  record(edit board, march(8), [(ada, refunds), (di, refunds), (cy, filters)])
  save_elsewhere(tab, board, is_heard: each(true, false))
  tab.click("Take them back")
  tab.reload()
  expect tab.texts(css(".pair .who b")) == ["Ada", "Di", "Cy"]
}

test "taking back yesterday's pairs leaves a card in Building if today's have just taken it on" {
  tab = open_board(monday_board())
  tab.click("Move Di")
  tab.click("Move to Receipts")
  tab.click("Confirm pairs")
  wait(24h)
  tab.click("Previous day")
  tab.click("Change pairs")
  tab.click("Take back these pairs")
  other = test_tabs.open_tab("/")
  other.click("Confirm pairs")
  tab.click("Take them back")
  saved = saved_board(tab)
  expect not saved.is_confirmed(march(8))
    and saved.last_session_on(march(9))?.as_merged.is_staffed(receipts) == true
  expect saved.card(receipts)?.stage == :building
}

test "Undo can't erase what another tab did, even before this one has heard of it" {
  var board = monday_board()
  tab = open_board(board)
  tab.click("Ada is in")
  record(edit board, march(8), [(ben, refunds), (cy, filters)])
  save_elsewhere(tab, board, is_heard: false)
  tab.click("Undo")
  expect tab.is_visible("These pairs are confirmed.") and tab.is_disabled("Undo")
}

test "each pair that's drawn is what gets saved, over the sample team's next days" {
  for step in 0..8 {
    tab = test_tabs.open_tab("/")
    tab.click("{["Amara", "Chen", "Gus"][step % 3]} is in")
    titles = tab.texts(css(".pair h3"))
    drawn = List.filled_by(titles.size, at => {
      (titles[at], tab.texts(css(".pair:nth-child({at + 1}) .who b")).sorted())
    })

    tab.click("Confirm pairs")
    board = saved_board(tab)
    plan = board.sessions.last()?.as_merged else panic("nothing was confirmed")
    saved = board.cards.filter(card => plan.is_staffed(card.id)).map(card => {
      (card.title, plan.crew(card.id).map(id => board.name_of(id)).sorted())
    })

    expect drawn.sorted() == saved.sorted()
    tab.close()
    wait(if step == 4 { 72h } else { 24h })
  }
}

type Upset = absence | departure | card_in_review | card_removed | card_returns | new_hours

test "the page says when confirmed pairs stop fitting, whatever the cause" {
  var board = monday_board()
  board.cards[2].stage = :review
  record(edit board, march(1), [(di, receipts)])
  record(edit board, march(8), [(ada, refunds), (di, refunds), (cy, filters), (ben, filters)])
  tab = open_board(board)
  expect not tab.is_visible("Pair again")

  match each(Upset.all) {
    :absence => board.people[1].mark_away(march(8))
    :departure => board.people[1].has_left = true
    :card_in_review => board.cards[0].stage = :review
    :card_removed => board.cards[0].is_removed = true
    :card_returns => board.cards[2].stage = :building
    :new_hours => board.people[3].hours = Hours { from: 14 * 60 + 30, to: 19 * 60 }
  }

  save_elsewhere(tab, board)
  expect tab.has_text(css("main"), "People or cards have changed since these pairs were confirmed.")
  expect tab.texts(css(".pair .who b")).sorted() == ["Ada", "Ben", "Cy", "Di"]
  tab.click("Pair again")
  tab.click("Confirm pairs")
  expect not tab.is_visible("Pair again")
}

test "the bars show each person's hours, and where they overlap with their partner's" {
  var board = monday_board()
  board.people[0].hours = Hours { from: 10 * 60, to: 17 * 60 }
  tab = open_board(board)

  // The track runs from 9:00 to 19:00. Ada, and then Di, are on the first card.
  styles = [(2, "own"), (2, "shared"), (3, "own"), (3, "shared")].map(((child, bar)) => {
    tab.attribute(css(".pair:first-child .member:nth-child({child}) .{bar}"), "style") else ""
  })

  expect styles == [
    "left: 10%; width: 70%;",
    "left: 40%; width: 40%;",
    "left: 40%; width: 60%;",
    "left: 40%; width: 40%;",
  ]
}

test "someone for whom there's no card is named" {
  var board = monday_board()
  board.cards.truncate(1)

  // Ada stays, and shares more hours with Cy than with Di.
  expect open_board(board).texts(css(".notice")) == ["Without a card: Ben and Di"]
}

test "a card keeps the one of yesterday's pair who went home early, if the other is away today" {
  var board = fixtures.small_board()
  record(edit board, march(8), [(ada, refunds), (ben, refunds), (cy, filters), (di, filters)])
  record(edit board, march(8), [(ada, refunds), (cy, filters), (di, filters)])
  board.people[0].mark_away(march(9))
  board.people[3].mark_away(march(9))
  tab = open_board(board, day: 9)
  expect tab.texts(css(".pair h3")) == ["Refunds", "Filters"]
  expect tab.texts(css(".pair .who")) == ["Ben stays", "Cy stays"]
}

test "pairing again keeps a card that was started that morning, unless it's changed by hand" {
  var board = after_monday()
  record(edit board, march(2), [(ada, refunds), (cy, refunds), (ben, receipts), (di, receipts)])
  fixtures.set_stage(edit board, filters, :done)
  fixtures.set_stage(edit board, receipts, :building)
  tab = open_board(board, day: 2)
  tab.click("Ada is in")
  tab.click("Cy is in")
  tab.click("Pair again")
  expect tab.texts(css(".pair h3, .pair .who b")) == ["Refunds", "Ben", "Receipts", "Di"]

  tab.click("Move Di")
  tab.click("Move to Refunds")
  tab.click("Confirm pairs")
  tab.reload()
  expect tab.is_visible("These pairs are confirmed.") and not tab.is_visible("Pair again")
  expect tab.texts(css(".pair h3, .pair .who b")) == ["Refunds", "Ben", "Di"]
}

test "a card whose last pair is away gets an older builder, even if people then work alone" {
  tab = open_board(fixtures.after_swapping(), day: 3)
  expect tab.texts(css(".pair h3, .pair .who")) == ["Refunds", "Ben returns", "Filters", "Cy stays"]
}

// Ada and Ben moved on from Refunds to Receipts at midday on Monday, and Ben is away on Tuesday.
fn wanted_on_two_cards() -> Board {
  var board = after_monday()
  record(edit board, march(1), [(ada, receipts), (ben, receipts), (cy, filters), (di, filters)])
  fixtures.set_stage(edit board, receipts, :building)
  board.people[1].mark_away(march(2))
  board
}

test "the page says whom a card goes without, and which card kept them" {
  tab = open_board(wanted_on_two_cards(), day: 2)
  reason = "Refunds goes without Ada, who's staying on Receipts."
  expect tab.texts(css(".pair:last-child :is(h3, .who)"))[..2] == ["Receipts", "Ada stays"]
  expect tab.texts(css(".notice")) == ["In Building, with nobody on it: Refunds", reason]

  // It's still so when a stranger takes the card, and once that's confirmed.
  tab.click("Move Di")
  tab.click("Move to Refunds")
  expect tab.texts(css(".notice")) == [reason]
  tab.click("Confirm pairs")
  expect tab.texts(css(".notice")) == [reason]
}

test "there's nothing to explain if one of a card's last pair is on it, or if neither is in" {
  tab = open_board(wanted_on_two_cards(), day: 2)
  expect tab.has_text(css("main"), "goes without")
  tab.click(each("Ben is in", "Ada is in"))
  expect not tab.has_text(css("main"), "goes without")
}

test "someone who turns up after the pairs are confirmed is named as missed by their cards" {
  tab = open_board(wanted_on_two_cards(), day: 2)
  tab.click("Confirm pairs")
  tab.click("Ben is in")
  expect tab.texts(css(".notice", showing: "goes without")) == [
    "Refunds goes without Ada, who's staying on Receipts.",
    "Refunds goes without Ben, who isn't in these pairs.",
  ]
}

// Only Di could review Refunds or Filters on Wednesday, and Ready is empty.
fn only_di_could_review() -> Board {
  var board = fixtures.small_board()
  board.cards.truncate(2)
  record(edit board, march(1), [(ada, refunds), (ben, refunds), (cy, filters)])
  record(edit board, march(2), [(ben, refunds), (cy, filters), (ada, filters)])
  board.cards[0].ticked_builders = [cy]
  board.cards[1].ticked_builders = [ben]
  board
}

fn reserve_di(tab: BrowserTab, title: Str) {
  tab.click("Board")
  tab.click("Edit {title}")
  expect tab.texts(css("select option")) == ["Nobody", "Di"]
  tab.type("Reserved reviewer", "Di")
  tab.click("Save")
  tab.click(role(:tab, "Pairs"))
}

test "someone who's reserved for every card has none, and the page says why" {
  tab = open_board(only_di_could_review(), day: 3)
  expect tab.count(css(".pair")) == 2 and tab.count(css(".who")) == 4
  expect tab.count(css(".used-up")) == 1

  reserve_di(tab, "Refunds")
  expect on_pair(tab, "Filters", ".who b").has("Di")
    and on_pair(tab, "Filters", ".used-up").size == 1
  expect tab.count(css(".notice")) == 1

  reserve_di(tab, "Filters")
  expect tab.count(css(".pair")) == 2 and tab.texts(css(".who b")).sorted() == ["Ada", "Ben", "Cy"]
  reason = "Di has no card because they're reserved to review Refunds and Filters."
  expect tab.texts(css(".notice"))[0] == reason and not tab.has_text(css("main"), "Without a card")
  tab.click("Confirm pairs")
  expect tab.is_visible(reason)
  tab.click("Undo")

  tab.click("Board")
  tab.click("Add a card")
  tab.type("Title", "Receipts")
  tab.click("Save")
  tab.click(role(:tab, "Pairs"))
  expect on_pair(tab, "Receipts", ".who b").has("Di") and not tab.is_visible(reason)
}

test "the page says when a reservation costs a pair, though everyone has a card" {
  var board = after_monday()
  board.cards[0].reserved_reviewer = di
  board.cards[1].stage = :done
  for edit person in board.people[1..3] { person.mark_away(march(2)) }
  tab = open_board(board, day: 2)
  expect tab.texts(css(".pair h3, .who b")) == ["Refunds", "Ada", "Receipts", "Di"]
  expect tab.texts(css(".notice"))
    == ["There are fewer pairs because reservations keep Di off Refunds."]
}

test "the page explains a reservation that leaves no pairs at all" {
  var board = only_di_could_review()
  for edit card in board.cards { card.reserved_reviewer = di }
  for edit person in board.people[..3] { person.mark_away(march(3)) }
  tab = open_board(board, day: 3)
  expect tab.texts(css(".notice, .empty")) == [
    "Di has no card because they're reserved to review Refunds and Filters.",
    "There's nothing else to build. Add a card to Ready, or release a reviewer.",
  ]
}

test "a reservation isn't blamed for someone who'd have had no card anyway" {
  var board = monday_board()
  board.cards.truncate(1)
  board.cards[0].reserved_reviewer = di
  expect open_board(board).texts(css(".notice")) == ["Without a card: Ben and Di"]
}

test "a reservation isn't blamed for a pair that was split by hand" {
  var board = monday_board()
  board.cards[0].reserved_reviewer = di
  tab = open_board(board)
  expect on_pair(tab, "Filters", ".who") == ["Di stays", "Ben joins"]
  tab.click("Move Ben")
  tab.click("Move to Receipts")
  expect tab.count(css(".pair")) == 3 and tab.count(css(".notice")) == 0
}
