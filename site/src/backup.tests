import json
import random
import test_tabs { BrowserTab, css }
import ./page_fixtures { monday_board }

with test_tabs

fn cut_off(size: Int) -> Text { json.encode(monday_board()).first_bytes(size) }

fn open_saved(text: Str) -> BrowserTab {
  tab = test_tabs.open_blank_tab()
  tab.store(:local, "board", text)
  tab.visit("/")
  tab
}

test "an unreadable board is still offered for download after a change and a reload" {
  tab = open_saved(cut_off(300))
  tab.click("Confirm pairs")
  tab.reload()
  expect tab.has_text(css("main"), "couldn't be read")
  tab.click("Download it")
  expect tab.downloads().map(file => file.text()) == [cut_off(300)]
}

type Event = change | undo | reload | clear | more_damage | dismissal | second_thoughts

// Makes it happen in this tab, and keeps a list of the texts that should then be on offer.
fn Event.happen(self, tab: BrowserTab, edit owed: List<Text>, step: Int) {
  match self {
    :change => if tab.is_visible("Chen is in") { tab.click("Chen is in") }
    :undo => if tab.is_enabled("Undo") { tab.click("Undo") }
    :reload => tab.reload()
    :clear => if tab.is_visible("Clear it and start your own") {
      tab.click("Clear it and start your own")
      tab.click("Clear everything")
    }
    :more_damage => {
      tab.click("Team")
      tab.click("Add a person")
      tab.type("Name", "P{step}")
      tab.click("Save")
      tab.store(:local, "board", cut_off(step))
      tab.visit("/")
      owed.push(cut_off(step))
    }
    :dismissal | :second_thoughts => if not owed.is_empty() {
      tab.click(css(".unread:first-child button", text: "Dismiss"))
      tab.click(if self == :dismissal { "Delete it" } else { "Cancel" })
      if self == :dismissal { _ = owed.remove(0) }
    }
  }
}

test "each unreadable board is offered in every tab until it's dismissed, whatever happens" {
  set_time_limit(120s)
  var rng = random.new(u16(each(0..8))), owed: List<Text> = [cut_off(300)]
  tab = open_saved(cut_off(300))
  other = test_tabs.open_tab("/")
  for step in 1..=8 {
    Event.all[rng.below(Event.all.size)].happen(tab, edit owed, step)
    expect (tab.count(css(".unread")), other.count(css(".unread"))) == (owed.size, owed.size)
  }

  for at, text in owed {
    other.click(css(".unread:nth-child({at + 1}) button", text: "Download it"))
    test_tabs.wait(1s)
    expect other.downloads().last()?.text() == text
  }
}
