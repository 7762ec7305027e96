// A form or a question can stay open while another tab clears the board, or replaces it.
import json
import test_tabs { BrowserTab, css }
import ../page_fixtures {
  choose_file, clear_the_sample, click_through, monday_board, open_board, open_copy, save_elsewhere,
  saved_board, saved_text,
}
import ../rules/boards { Board }

with test_tabs

const nothing_was_saved = "The board has been cleared or replaced, so nothing was saved."

fn sample_tab() -> BrowserTab { open_board(Board { ..monday_board(), is_sample: true }) }

test "a form that was opened on the sample doesn't rename a card of the team that replaced it" {
  tab = sample_tab()
  tab.click("Board")
  tab.click("Edit Refunds")
  other = test_tabs.open_tab("/?screen=board")
  clear_the_sample(other)
  other.click("Add a card")
  other.type("Title", "Payroll")
  other.click("Save")
  saved = saved_text(other)

  tab.type("Title", "Returns")
  tab.click("Save")
  expect tab.texts(css(".lane h3")) == ["Payroll"] and saved_text(tab) == saved
  expect tab.is_visible(nothing_was_saved)
}

// Each form and question on the page, with the clicks that open it and the one that would save.
table Prompt  | clicks: Str                    | answer: Str {
  new_card    | "Board/Add a card"             | "Save"
  edit_card   | "Board/Edit Refunds"           | "Save"
  remove_card | "Board/Edit Refunds"           | "Remove card"
  merge       | "Board/Edit Refunds/Merge into another card/Filters" | "Merge"
  review      | "Board/Send Refunds to Review" | "Send to Review"
  new_person  | "Team/Add a person"            | "Save"
  edit_person | "Team/Edit Ada"                | "Save"
  time_off    | "Team/Add time off for Ada"    | "Save"
  take_back   | "Previous day/Change pairs/Take back these pairs" | "Take them back"
  clear       | "Clear it and start your own"  | "Clear everything"
  open_file   | "Team"                         | "Replace the board"
}

fn Prompt.open(self, tab: BrowserTab) {
  click_through(tab, @clicks)
  if self is :new_card | :edit_card { tab.type("Title", "Returns") }
  if self is :new_person | :edit_person { tab.type("Name", "Zoe") }
  if self == :open_file { choose_file(tab, json.encode(monday_board())) }
}

type Replacement = clear | clear_and_undo | open_same_board

fn Replacement.make(self, tab: BrowserTab) {
  if self == :open_same_board {
    choose_file(tab, saved_text(tab) else "")
    tab.click("Replace the board")
  } else {
    clear_the_sample(tab)
    if self == :clear_and_undo { tab.click("Undo") }
  }
}

test "no form or question saves anything once another tab has replaced the board" {
  set_time_limit(120s)
  prompt = each(Prompt.all)
  tab = sample_tab()
  prompt.open(tab)

  other = open_copy(tab, "/")
  (replacement, is_heard) = each(
    (Replacement.clear, true),
    (Replacement.clear_and_undo, false),
    (Replacement.open_same_board, true),
  )
  replacement.make(other)
  saved = saved_text(other)
  save_elsewhere(tab, saved_board(other), is_heard: is_heard)

  tab.click(prompt.answer)
  expect saved_text(tab) == saved and tab.is_visible(nothing_was_saved)
}

test "every form and question still saves after another tab has made a change and undone it" {
  set_time_limit(120s)
  prompt = each(Prompt.all)
  tab = sample_tab()
  prompt.open(tab)
  other = test_tabs.open_tab("/")
  other.click("Cy is in")
  other.click("Undo")
  saved = saved_text(other)

  tab.click(prompt.answer)
  expect saved_text(tab) != saved and not tab.is_visible(nothing_was_saved)
}

test "clearing the sample doesn't erase a real team that another tab has just started" {
  tab = test_tabs.open_tab("/?screen=team")
  tab.click("Clear it and start your own")
  save_elsewhere(tab, monday_board(), is_heard: each(true, false))
  tab.click("Clear everything")
  expect tab.texts(css(".profile h2")) == ["Ada", "Ben", "Cy", "Di"]
}
