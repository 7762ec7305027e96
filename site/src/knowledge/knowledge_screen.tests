import test_tabs { BrowserTab, css, role }
import ../page_fixtures {
  click_through, days_by_part, monday_board, on_pair, open_board, take_back_pairs,
}
import ../rules/boards { Board, HeadStart }
import ../rules/fixtures { ada, billing, march, record_usual_pairs, refunds, three_ready }
import ../rules/sample { sample_board }

with test_tabs

test "the grid has each person's faded days" {
  var board = monday_board()
  board.settings.half_life = 3
  tab = open_board(board)
  tab.click("Knowledge")
  expect tab.texts(css(".days")) == ["9.5", "0.9", "–", "–", "–", "–", "9.5", "9.9"]
  expect tab.texts(css(".holders")) == ["1 person", "2 people"]
}

test "picking people shows what would be lost without them" {
  tab = open_board(monday_board())
  tab.click("Knowledge")
  tab.click("Without Cy")
  expect tab.texts(css(".notice")) == ["No part would be lost without Cy."]
  tab.click("Without Di")
  tab.click("Without Ada")
  expect tab.texts(css(".notice")) == [
    "Billing would be left unfamiliar. Ben is closest to knowing it.",
    "Search would be left unfamiliar. Nobody else has any days on it.",
  ]
  expect tab.texts(css(".holders")) == ["nobody", "nobody"]
}

test "everyone's column is as wide as the rest, and a phone shows three of them" {
  var board = sample_board(march(8))
  board.people.truncate(each(3, 9))
  board.people[1].name = "Bartholomew Featherstonehaugh"
  board.parts[0].name = "Payments, refunds and chargebacks"
  tab = open_board(board)
  tab.click("Knowledge")
  for width in [1280, 390] {
    tab.resize(width, 800)
    frame = tab.bounding_box(css(".knowledge"))
    cells = tab.bounding_boxes(css(".days"))
    expect cells.all(cell => (cell.width - cells[0].width).abs() < 1.0 and cell.width > 44.0)
    expect cells[2].x + cells[2].width < frame.x + frame.width
    expect not tab.overflows_horizontally(css("html"))
  }
}

// Ada and Ben have Refunds up to this day, when Ben goes home and Di takes his place.
fn after_ben_goes_home(take board: Board, day: Int) -> BrowserTab {
  for worked in 1..=day { record_usual_pairs(edit board, worked) }
  tab = open_board(board, day: day)
  click_through(tab, "Ben is in/Change pairs/Pair again for the rest of the day")
  click_through(tab, "Move Di/Move to Refunds/Confirm pairs/Knowledge")
  tab
}

test "someone who goes home at midday gets half a day" {
  tab = after_ben_goes_home(three_ready(), 1)
  expect tab.texts(css(".days"))[..8] == ["1.0", "0.5", "–", "0.5", "–", "–", "1.0", "0.5"]
}

test "half a day doesn't hide a part that rests on one person" {
  head_starts: List<HeadStart> = [HeadStart { person: ada, part: billing, date: march(1) }]
  tab = after_ben_goes_home(Board { ..three_ready(), head_starts }, 3)
  expect tab.texts(css(".days"))[1] == "2.5"
  tab.click(role(:tab, "Pairs"))
  expect tab.has_text(css("#risks"), "Without Ada, nobody would know Billing.")
}

test "a day that's confirmed three times is shared in thirds, until the last pairs are taken back" {
  set_time_limit(120s)
  pair_again = "Change pairs/Pair again for the rest of the day"
  tab = open_board(three_ready(), day: 1)
  click_through(tab, "Confirm pairs/{pair_again}")
  expect tab.texts(css(".pair :is(h3, .who b)")) == ["Refunds", "Ada", "Ben", "Filters", "Cy", "Di"]
  for title in ["Refunds", "Filters"] {
    expect on_pair(tab, title, ".notes li").has("Also paired earlier in the day")
  }

  click_through(tab, "Confirm pairs/{pair_again}/Move Ben/Swap with Di/Confirm pairs")
  expect days_by_part(tab) == ["1.0 0.7 – 0.3", "– 0.3 1.0 0.7", "– – – –"]
  tab.click("Pairs")
  take_back_pairs(tab)
  expect days_by_part(tab) == ["1.0 1.0 – –", "– – 1.0 1.0", "– – – –"]
}
