// What the page's tests share: ways to open it, to work its controls and to read it back.
import json
import test_tabs { BrowserTab, css, open_blank_tab, open_tab, role, wait }
import ./rules/boards { Board, HeadStart }
import ./rules/cards { Stage }
import ./rules/fixtures { ada, ben, billing, cy, di, filters, march, record, refunds, search }
import ./rules/people { Hours }

// Only Ada knows Billing, while Cy and Di know Search. Ada and Cy joined their cards on Friday.
pub fn monday_board() -> Board {
  var board = fixtures.small_board()
  board.people[3].hours = Hours { from: 13 * 60, to: 19 * 60 }
  for (person, part) in [(ada, billing), (cy, search), (di, search)] {
    board.head_starts.push(HeadStart { person, part, date: march(8) })
  }

  record(edit board, march(4), [(ben, refunds), (di, filters)])
  record(edit board, march(5), [(ada, refunds), (ben, refunds), (cy, filters), (di, filters)])
  board
}

// Opens the page on what a browser has saved, by default at nine on Monday the eighth of March.
pub fn open_saved(text: Str, day: Int = 8, time: Duration = 9h) -> BrowserTab {
  tab = open_blank_tab()
  wait(24h * (day - 1) + time - 9h)
  tab.store(:local, "board", text)
  tab.visit("/")
  tab
}

pub fn open_board(board: Board, day: Int = 8, time: Duration = 9h) -> BrowserTab {
  open_saved(json.encode(board), day: day, time: time)
}

// The same, and then goes to the Board screen.
pub fn on_the_board(board: Board, day: Int = 8) -> BrowserTab {
  tab = open_board(board, day: day)
  tab.click("Board")
  tab
}

// Opens the tab's board in another browser, so that a test can choose whether the tab hears of
// what's done there.
pub fn open_copy(tab: BrowserTab, address: Str) -> BrowserTab {
  other = open_blank_tab(browser: "other")
  other.store(:local, "board", saved_text(tab))
  other.visit(address)
  other
}

pub fn saved_text(tab: BrowserTab) -> Text? { tab.stored(:local, "board") }

pub fn saved_board(tab: BrowserTab) -> Board { json.decode<Board>(saved_text(tab) else "") }

// Saves a board as another tab would. A tab that's frozen or busy doesn't hear of that.
pub fn save_elsewhere(tab: BrowserTab, board: Board, is_heard: Bool = true) {
  tab.store(:local, "board", json.encode(board), is_heard: is_heard)
}

// The labels are separated by slashes.
pub fn click_through(tab: BrowserTab, labels: Str) {
  for label in labels.split('/') { tab.click(label) }
}

pub fn clear_the_sample(tab: BrowserTab) {
  click_through(tab, "Clear it and start your own/Clear everything")
}

pub fn take_back_pairs(tab: BrowserTab) {
  click_through(tab, "Change pairs/Take back these pairs/Take them back")
}

// From the Board screen.
pub fn reserve(tab: BrowserTab, name: Str, title: Str) {
  tab.click("Edit {title}")
  tab.type("Reserved reviewer", name)
  tab.click("Save")
}

// From the form of the card that goes, and leaves the question unanswered.
pub fn pick_to_merge(tab: BrowserTab, kept: Str) {
  tab.click("Merge into another card")
  tab.click(role(:menuitem, kept))
}

// From the Board screen. If the page then asks who built the card, that's left unanswered.
pub fn merge(tab: BrowserTab, gone: Str, kept: Str) {
  tab.click("Edit {gone}")
  pick_to_merge(tab, kept)
  tab.click("Merge")
}

// Each card's title, and then its parts.
pub fn lane(tab: BrowserTab, stage: Stage) -> List<Text> {
  tab.texts(css(".lane-{stage.name} :is(h3, .tag)"))
}

// Goes to Knowledge, and reads the days of Ada, Ben, Cy and Di on each part.
pub fn days_by_part(tab: BrowserTab) -> List<Text> {
  tab.click("Knowledge")
  tab.texts(css(".days")).chunks(4).map(row => row.join(" "))
}

// Whose boxes are ticked, on a card's form or in its question.
pub fn ticked(tab: BrowserTab) -> List<Text> {
  names: List<Text> = ["Ada", "Ben", "Cy", "Di"]
  names.filter(name => tab.is_checked(name))
}

// What matches within the pair that's on the card with this title.
pub fn on_pair(tab: BrowserTab, title: Str, selector: Str) -> List<Text> {
  at = tab.texts(css(".pair h3")).find(title) else return []
  tab.texts(css(".pair:nth-child({at + 1}) {selector}"))
}

// Chooses a file to open, and leaves any question unanswered.
pub fn choose_file(tab: BrowserTab, contents: [u8]) {
  tab.add_file("board.json", "application/json", contents)
  tab.click("Open a board")
  tab.type(css("input[type=file]"), "board.json")
}

pub fn downloaded(tab: BrowserTab) -> Text {
  tab.click("Download the board")
  tab.downloads().last()?.text() else panic("nothing was downloaded")
}

// Opens a file in a browser that has nothing saved, and leaves it on the Board screen.
pub fn open_in_fresh_browser(text: Str) -> BrowserTab {
  fresh = open_tab("/?screen=board", browser: "fresh")
  choose_file(fresh, text)
  fresh.click("Replace the board")
  fresh
}
