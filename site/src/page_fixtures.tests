// Opens the page on a small board whose answers can be worked out by hand.
import json
import test_tabs { BrowserTab, css, open_blank_tab, wait }
import ./rules/boards { Board, HeadStart }
import ./rules/fixtures { ada, ben, billing, cy, di, filters, march, record, refunds, search }
import ./rules/people { Hours }

// Only Ada knows Billing, while Cy and Di know Search. Ada and Cy joined their cards on Friday.
pub fn monday_board() -> Board {
  var board = fixtures.small_board()
  board.people[3].hours = Hours { from: 13 * 60, to: 19 * 60 }
  for (person, part) in [(ada, billing), (cy, search), (di, search)] {
    board.head_starts.push(HeadStart { person, part, date: march(8) })
  }

  record(edit board, march(4), [(ben, refunds), (di, filters)])
  record(edit board, march(5), [(ada, refunds), (ben, refunds), (cy, filters), (di, filters)])
  board
}

// Opens the page, by default at nine in the morning on Monday the eighth of March.
pub fn open_board(board: Board, day: Int = 8, time: Duration = 9h) -> BrowserTab {
  tab = open_blank_tab()
  wait(24h * (day - 1) + time - 9h)
  tab.store(:local, "board", json.encode(board))
  tab.visit("/")
  tab
}

// The labels are separated by slashes.
pub fn click_through(tab: BrowserTab, labels: Str) {
  for label in labels.split('/') { tab.click(label) }
}

// Whose boxes are ticked, on a card's form or in its question.
pub fn ticked(tab: BrowserTab) -> List<Text> {
  names: List<Text> = ["Ada", "Ben", "Cy", "Di"]
  names.filter(name => tab.is_checked(name))
}

// What matches within the pair that's on the card with this title.
pub fn on_pair(tab: BrowserTab, title: Str, selector: Str) -> List<Text> {
  at = tab.texts(css(".pair h3")).find(title) else return []
  tab.texts(css(".pair:nth-child({at + 1}) {selector}"))
}

// Chooses a file to open, and leaves any question unanswered.
pub fn choose_file(tab: BrowserTab, contents: [u8]) {
  tab.add_file("board.json", "application/json", contents)
  tab.click("Open a board")
  tab.type(css("input[type=file]"), "board.json")
}
