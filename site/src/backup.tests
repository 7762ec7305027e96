import json
import test_tabs { BrowserTab, css }
import ./page_fixtures { monday_board }

with test_tabs

const download_unread = "Download the unreadable board"

fn cut_off(size: Int) -> Text { json.encode(monday_board()).first_bytes(size) }

fn open_saved(text: Str) -> BrowserTab {
  tab = test_tabs.open_blank_tab()
  tab.store(:local, "board", text)
  tab.visit("/")
  tab
}

test "an unreadable board is still offered for download after a change and a reload" {
  tab = open_saved(cut_off(300))
  tab.click("Confirm pairs")
  tab.reload()
  expect tab.has_text(css("main"), "couldn't be read")
  tab.click(download_unread)
  expect tab.downloads().map(file => file.text()) == [cut_off(300)]
}
