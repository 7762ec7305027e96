import json
import random
import test_tabs { BrowserTab, css, role }
import ./page_fixtures {
  choose_file, clear_the_sample, click_through, downloaded, merge, monday_board, on_pair,
  on_the_board, open_board, open_in_fresh_browser, open_saved, reserve, saved_text, take_back_pairs,
  ticked,
}
import ./rules/fixtures { after_swapping, three_ready }

with test_tabs

fn cut_off(size: Int) -> Text { json.encode(monday_board()).first_bytes(size) }

test "an unreadable board is still offered for download after a change and a reload" {
  tab = open_saved(cut_off(300), day: 1)
  tab.click("Confirm pairs")
  tab.reload()
  expect tab.has_text(css("main"), "couldn't be read")
  tab.click("Download it")
  expect tab.downloads().map(file => file.text()) == [cut_off(300)]
}

type Event = change | undo | reload | clear | more_damage | dismissal | second_thoughts

// Makes it happen in this tab, and keeps a list of the texts that should then be on offer.
fn Event.happen(self, tab: BrowserTab, edit owed: List<Text>, step: Int) {
  match self {
    :change => if tab.is_visible("Chen is in") { tab.click("Chen is in") }
    :undo => if tab.is_enabled("Undo") { tab.click("Undo") }
    :reload => tab.reload()
    :clear => if tab.is_visible("Clear it and start your own") { clear_the_sample(tab) }
    :more_damage => {
      tab.click("Team")
      tab.click("Add a person")
      tab.type("Name", "P{step}")
      tab.click("Save")
      tab.store(:local, "board", cut_off(step))
      tab.visit("/")
      owed.push(cut_off(step))
    }
    :dismissal | :second_thoughts => if not owed.is_empty() {
      tab.click(css(".unread:first-child button", text: "Dismiss"))
      tab.click(if self == :dismissal { "Delete it" } else { "Cancel" })
      if self == :dismissal { _ = owed.remove(0) }
    }
  }
}

test "each unreadable board is offered in every tab until it's dismissed, whatever happens" {
  set_time_limit(120s)
  var rng = random.new(u16(each(0..8))), owed: List<Text> = [cut_off(300)]
  tab = open_saved(cut_off(300), day: 1)
  other = test_tabs.open_tab("/")
  for step in 1..=8 {
    Event.all[rng.below(Event.all.size)].happen(tab, edit owed, step)
    expect (tab.count(css(".unread")), other.count(css(".unread"))) == (owed.size, owed.size)
  }

  for at, text in owed {
    other.click(css(".unread:nth-child({at + 1}) button", text: "Download it"))
    test_tabs.wait(1s)
    expect other.downloads().last()?.text() == text
  }
}

fn screens(tab: BrowserTab) -> List<List<Text>> {
  ["Board", "Knowledge", "Team", "Pairs"].map(screen => {
    tab.click(role(:tab, screen))
    tab.texts(css("main"))
  })
}

test "a downloaded board opens the same in a fresh browser, after a yes and as one Undo step" {
  set_time_limit(120s)
  first = open_board(after_swapping(), day: 3)
  text = downloaded(first)
  expect first.downloads().map(file => file.name) == ["two-by-two-2027-03-03.json"]

  fresh = test_tabs.open_tab("/", browser: "fresh")
  sample = screens(fresh)
  choose_file(fresh, text)
  fresh.click("Cancel")
  expect saved_text(fresh) is none and fresh.is_disabled("Undo")

  choose_file(fresh, text)
  fresh.click("Replace the board")
  expect screens(fresh) == screens(first) and downloaded(fresh) == text
  fresh.click("Undo")
  expect screens(fresh) == sample and fresh.is_disabled("Undo")
  fresh.click("Redo")
  fresh.reload()
  expect screens(fresh) == screens(first)
}

test "a file that's refused changes nothing, and the page says why" {
  tab = open_board(after_swapping(), day: 3)
  text = downloaded(tab)
  (contents, reason) = each(
    (concat([text.first_bytes(text.size / 2)]), "It can't be read as a board."),
    (concat([[u8(255), 254], text]), "It can't be read as a board."),
    (concat([text.replace(`"id":2,"name":"Ben"`, `"id":1,"name":"Ben"`)]), "the same id."),
    (concat([text.replace(`"person":3`, `"person":1`)]), "It has someone in two pairs at once."),
  )

  choose_file(tab, contents)
  expect tab.has_text(css(".toast"), "board.json wasn't opened.")
    and tab.has_text(css(".toast"), reason)
  expect not tab.is_visible("Replace the board") and tab.is_disabled("Undo")
  expect saved_text(tab) == json.encode(after_swapping())
}

test "changes by hand and picked leavers don't carry over to a board that's opened" {
  tab = open_board(monday_board())
  before = screens(tab)
  text = downloaded(tab)
  tab.click("Move Di")
  tab.click("Swap with Ben")
  tab.click("Knowledge")
  tab.click("Without Ada")
  choose_file(tab, text)
  tab.click("Replace the board")
  expect tab.texts(css("main")) == before[1] and screens(tab) == before
}

// The page wrote this, and people have files like it. So if a test of it fails, mend the page.
const earlier_download: Str = embed "downloaded_board.json"

test "a board with ticks, a reservation and a merge is downloaded in the form that it always had" {
  set_time_limit(120s)
  tab = on_the_board(three_ready(), day: 1)
  reserve(tab, "Ada", "Filters")
  click_through(tab, "Pairs/Confirm pairs/Board/Send Refunds to Review/Send to Review")
  merge(tab, "Refunds", "Money back")
  tab.click("Edit Filters")
  tab.click(role(:checkbox, "Ben"))
  tab.click("Save")
  expect downloaded(tab) == earlier_download and saved_text(tab) == earlier_download
}

test "an earlier download opens with its ticks, reservation and merge, and is downloaded unchanged" {
  set_time_limit(120s)
  tab = if each(true, false) {
    open_in_fresh_browser(earlier_download)
  } else {
    open_saved(earlier_download, day: 1)
  }

  expect downloaded(tab) == earlier_download
  tab.click("Board")
  expect tab.has_text(css(".ticket", showing: "Filters"), "Ada is reserved to review it.")
  tab.click("Pairs")
  expect on_pair(tab, "Refunds", ".who b") == ["Ada", "Ben"]

  take_back_pairs(tab)
  click_through(tab, "Board/Edit Money back")
  expect ticked(tab) == ["Ada", "Ben"]
  click_through(tab, "Cancel/Edit Filters")
  expect ticked(tab) == ["Ben"]
}
