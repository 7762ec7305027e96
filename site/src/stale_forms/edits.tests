// A form can stay open while another tab changes the same card or person.
import json
import test_tabs { BrowserTab, css }
import ../page_fixtures {
  monday_board, on_the_board, open_board, save_elsewhere, saved_board, saved_text,
}
import ../rules/boards { Board, HeadStart }
import ../rules/fixtures { ben, billing, cy, di, march, search }
import ../rules/people { Hours }

with test_tabs

type CardEdit = nothing | title | add_part | drop_part | builder | reviewer

fn CardEdit.fill_in(self, tab: BrowserTab) {
  match self {
    :nothing => {}
    :title => tab.type("Title", "Returns")
    :add_part => tab.type("Parts of the product", "Search")
    :drop_part => tab.click("Remove: Billing")
    :builder => tab.click("Cy")
    :reviewer => tab.type("Reserved reviewer", "Di")
  }
}

fn CardEdit.make(self, edit board: Board) {
  edit card = board.cards[0]
  match self {
    :nothing => {}
    :title => card.title = "Returns"
    :add_part => card.parts.push(search)
    :drop_part => card.parts.retain(part => part != billing)
    :builder => card.ticked_builders.push(cy)
    :reviewer => card.reserved_reviewer = di
  }
}

test "saving a card makes just the edit in its form, whatever another tab has done meanwhile" {
  set_time_limit(120s)
  mine = each(CardEdit.all)
  var board = monday_board()
  tab = on_the_board(board)
  tab.click("Edit Refunds")
  for theirs in CardEdit.all {
    if theirs != mine { theirs.make(edit board) }
  }

  save_elsewhere(tab, board, is_heard: each(true, false))
  mine.fill_in(tab)
  tab.click("Save")
  mine.make(edit board)
  expect saved_board(tab) == board
}

type PersonEdit = nothing | name | hours | add_day | drop_day | add_part | drop_part

fn PersonEdit.fill_in(self, tab: BrowserTab) {
  match self {
    :nothing => {}
    :name => tab.type("Name", "Dinah")
    :hours => tab.type("Starts", "11:00")
    :add_day => tab.click("Sat")
    :drop_day => tab.click("Tue")
    :add_part => tab.type("Already knows", "Billing")
    :drop_part => tab.click("Remove: Search")
  }
}

fn PersonEdit.make(self, edit board: Board) {
  match self {
    :nothing => {}
    :name => board.people[3].name = "Dinah"
    :hours => board.people[3].hours = Hours { from: 11 * 60, to: 19 * 60 }
    :add_day => board.people[3].weekdays.push(6)
    :drop_day => board.people[3].weekdays.retain(day => day != 2)
    :add_part => board.head_starts.push(HeadStart { person: di, part: billing, date: march(8) })
    :drop_part => board.head_starts.retain(start => start.person != di or start.part != search)
  }
}

test "saving a person makes just the edit in their form, whatever another tab has done meanwhile" {
  set_time_limit(120s)
  mine = each(PersonEdit.all)
  var board = monday_board()
  tab = open_board(board)
  tab.click("Team")
  tab.click("Edit Di")
  for theirs in PersonEdit.all {
    if theirs != mine { theirs.make(edit board) }
  }

  save_elsewhere(tab, board, is_heard: each(true, false))
  mine.fill_in(tab)
  tab.click("Save")
  mine.make(edit board)
  expect saved_board(tab) == board
}

test "saving a card keeps a builder whom another tab ticked while the form was open" {
  var board = monday_board()
  board.cards[0].stage = :review
  tab = on_the_board(board)
  tab.click("Edit Refunds")
  board.cards[0].ticked_builders = [cy]
  save_elsewhere(tab, board, is_heard: each(true, false))
  tab.type("Title", "Returns")
  tab.click("Save")
  expect tab.texts(css(".reviewer .name")) == ["Di reviews"]
}

test "renaming someone keeps the weekdays and the knowledge that another tab has just given them" {
  var board = monday_board()
  tab = open_board(board)
  tab.click("Team")
  tab.click("Edit Ben")
  board.people[1].weekdays = [2, 3]
  board.head_starts.push(HeadStart { person: ben, part: billing, date: march(8) })
  save_elsewhere(tab, board, is_heard: each(true, false))
  tab.type("Name", "Benny")
  tab.click("Save")
  board.people[1].name = "Benny"
  expect saved_text(tab) == json.encode(board)
}
