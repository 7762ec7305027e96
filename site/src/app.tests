import test_tabs { css, open_tab }
import ./page_fixtures { clear_the_sample, click_through }

with test_tabs

test "an empty board says what to add, on Pairs and on Knowledge" {
  tab = open_tab("/")
  clear_the_sample(tab)
  expect tab.texts(css(".empty, .panel p")) == [
    "Add your programmers under Team, and pairs will appear here.",
    "No card is waiting for a review.",
    "No part rests on just one person.",
  ]
  tab.click("Knowledge")
  expect tab.is_visible("Name some parts on your cards, and they'll appear here.")

  click_through(tab, "Team/Add a person")
  tab.type("Name", "Ada")
  click_through(tab, "Save/Pairs")
  expect tab.texts(css(".empty")) == ["There's nothing to build. Add a card to Ready on the board."]
  expect tab.is_disabled("Confirm pairs")
}
