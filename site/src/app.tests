// A form can stay open while another tab changes the same card or person.
import json
import test_tabs { BrowserTab, css }
import ./page_fixtures {
  choose_file, clear_the_sample, click_through, monday_board, on_the_board, open_board, open_copy,
  save_elsewhere, saved_board, saved_text,
}
import ./rules/boards { Board, HeadStart }
import ./rules/fixtures { billing, cy, di, march, search }
import ./rules/people { Hours }

with test_tabs

type CardEdit = nothing | title | add_part | drop_part | builder | reviewer

fn CardEdit.fill_in(self, tab: BrowserTab) {
  match self {
    :nothing => {}
    :title => tab.type("Title", "Returns")
    :add_part => tab.type("Parts of the product", "Search")
    :drop_part => tab.click("Remove: Billing")
    :builder => tab.click("Cy")
    :reviewer => tab.type("Reserved reviewer", "Di")
  }
}

fn CardEdit.make(self, edit board: Board) {
  edit card = board.cards[0]
  match self {
    :nothing => {}
    :title => card.title = "Returns"
    :add_part => card.parts.push(search)
    :drop_part => card.parts.retain(part => part != billing)
    :builder => card.other_builders.push(cy)
    :reviewer => card.asked_reviewer = di
  }
}

test "saving a card makes just the edit in its form, whatever another tab has done meanwhile" {
  set_time_limit(120s)
  mine = each(CardEdit.all)
  var board = monday_board()
  tab = on_the_board(board)
  tab.click("Edit Refunds")
  for theirs in CardEdit.all {
    if theirs != mine { theirs.make(edit board) }
  }

  save_elsewhere(tab, board, is_heard: each(true, false))
  mine.fill_in(tab)
  tab.click("Save")
  mine.make(edit board)
  expect saved_board(tab) == board
}

type PersonEdit = nothing | name | hours | add_day | drop_day | add_part | drop_part

fn PersonEdit.fill_in(self, tab: BrowserTab) {
  match self {
    :nothing => {}
    :name => tab.type("Name", "Dinah")
    :hours => tab.type("Starts", "11:00")
    :add_day => tab.click("Sat")
    :drop_day => tab.click("Tue")
    :add_part => tab.type("Already knows", "Billing")
    :drop_part => tab.click("Remove: Search")
  }
}

fn PersonEdit.make(self, edit board: Board) {
  match self {
    :nothing => {}
    :name => board.people[3].name = "Dinah"
    :hours => board.people[3].hours = Hours { from: 11 * 60, to: 19 * 60 }
    :add_day => board.people[3].weekdays.push(6)
    :drop_day => board.people[3].weekdays.retain(day => day != 2)
    :add_part => board.head_starts.push(HeadStart { person: di, part: billing, date: march(8) })
    :drop_part => board.head_starts.retain(start => start.person != di or start.part != search)
  }
}

test "saving a person makes just the edit in their form, whatever another tab has done meanwhile" {
  set_time_limit(120s)
  mine = each(PersonEdit.all)
  var board = monday_board()
  tab = open_board(board)
  tab.click("Team")
  tab.click("Edit Di")
  for theirs in PersonEdit.all {
    if theirs != mine { theirs.make(edit board) }
  }

  save_elsewhere(tab, board, is_heard: each(true, false))
  mine.fill_in(tab)
  tab.click("Save")
  mine.make(edit board)
  expect saved_board(tab) == board
}

const nothing_was_saved = "The board has been cleared or replaced, so nothing was saved."

fn sample_tab() -> BrowserTab { open_board(Board { ..monday_board(), is_sample: true }) }

test "a form that was opened on the sample doesn't rename a card of the team that replaced it" {
  tab = sample_tab()
  tab.click("Board")
  tab.click("Edit Refunds")
  other = test_tabs.open_tab("/?screen=board")
  clear_the_sample(other)
  other.click("Add a card")
  other.type("Title", "Payroll")
  other.click("Save")
  saved = saved_text(other)

  tab.type("Title", "Returns")
  tab.click("Save")
  expect tab.texts(css(".lane h3")) == ["Payroll"] and saved_text(tab) == saved
  expect tab.is_visible(nothing_was_saved)
}

// Each form and question on the page, with the clicks that open it and the one that would save.
table Prompt  | clicks: Str                    | answer: Str {
  new_card    | "Board/Add a card"             | "Save"
  edit_card   | "Board/Edit Refunds"           | "Save"
  remove_card | "Board/Edit Refunds"           | "Remove card"
  merge       | "Board/Edit Refunds/Merge into another card/Filters" | "Merge"
  review      | "Board/Send Refunds to Review" | "Send to Review"
  new_person  | "Team/Add a person"            | "Save"
  edit_person | "Team/Edit Ada"                | "Save"
  time_off    | "Team/Add time off for Ada"    | "Save"
  take_back   | "Previous day/Change pairs/Take back these pairs" | "Take them back"
  clear       | "Clear it and start your own"  | "Clear everything"
  open_file   | "Team"                         | "Replace the board"
}

fn Prompt.open(self, tab: BrowserTab) {
  click_through(tab, @clicks)
  if self is :new_card | :edit_card { tab.type("Title", "Returns") }
  if self is :new_person | :edit_person { tab.type("Name", "Zoe") }
  if self == :open_file { choose_file(tab, json.encode(monday_board())) }
}

type Replacement = clear | clear_and_undo | open_same_board

fn Replacement.make(self, tab: BrowserTab) {
  if self == :open_same_board {
    choose_file(tab, saved_text(tab) else "")
    tab.click("Replace the board")
  } else {
    clear_the_sample(tab)
    if self == :clear_and_undo { tab.click("Undo") }
  }
}

test "no form or question saves anything once another tab has replaced the board" {
  set_time_limit(120s)
  prompt = each(Prompt.all)
  tab = sample_tab()
  prompt.open(tab)

  other = open_copy(tab, "/")
  (replacement, is_heard) = each(
    (Replacement.clear, true),
    (Replacement.clear_and_undo, false),
    (Replacement.open_same_board, true),
  )
  replacement.make(other)
  saved = saved_text(other)
  save_elsewhere(tab, saved_board(other), is_heard: is_heard)

  tab.click(prompt.answer)
  expect saved_text(tab) == saved and tab.is_visible(nothing_was_saved)
}

test "every form and question still saves after another tab has made a change and undone it" {
  set_time_limit(120s)
  prompt = each(Prompt.all)
  tab = sample_tab()
  prompt.open(tab)
  other = test_tabs.open_tab("/")
  other.click("Cy is in")
  other.click("Undo")
  saved = saved_text(other)

  tab.click(prompt.answer)
  expect saved_text(tab) != saved and not tab.is_visible(nothing_was_saved)
}

test "a form doesn't save to a newcomer after Undo has taken away its own card or person" {
  (screen, button, field, names) = each(
    ("board", "Add a card", "Title", ".lane-ready h3"),
    ("team", "Add a person", "Name", ".profile h2"),
  )
  tab = open_board(Board {})
  tab.visit("/?screen={screen}")
  other = test_tabs.open_tab("/?screen={screen}")
  other.click(button)
  other.type(field, "First")
  other.click("Save")
  tab.click("Edit First")

  other.click("Undo")
  other.click(button)
  other.type(field, "Second")
  other.click("Save")
  tab.type(field, "Third")
  tab.click("Save")
  expect tab.texts(css(names)) == ["Second", "Third"]
}
