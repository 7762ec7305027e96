import test_tabs { css, open_tab, wait }
import ./page_fixtures { clear_the_sample, click_through, on_pair }

with test_tabs

test "an empty board says what to add, on Pairs and on Knowledge" {
  tab = open_tab("/")
  clear_the_sample(tab)
  expect tab.texts(css(".empty, .panel p")) == [
    "Add your programmers under Team, and pairs will appear here.",
    "No card is waiting for a review.",
    "No part rests on just one person.",
  ]
  tab.click("Knowledge")
  expect tab.is_visible("Name some parts on your cards, and they'll appear here.")

  click_through(tab, "Team/Add a person")
  tab.type("Name", "Ada")
  click_through(tab, "Save/Pairs")
  expect tab.texts(css(".empty")) == ["There's nothing to build. Add a card to Ready on the board."]
  expect tab.is_disabled("Confirm pairs")
}

test "README.md's day with the sample team runs as it says, on any day of the week" {
  set_time_limit(120s)
  wait(24h * each(0..7))
  card = "Shift sailings with the tides"
  tab = open_tab("/")
  expect tab.count(css(".pair")) == 4 and tab.count(css(".who")) == 8
  expect on_pair(tab, card, ".who") == ["Chen stays", "Bruno joins"]
  expect on_pair(tab, card, ".notes li").has("Bruno learns Timetables, which only Chen knows")

  dalias_card = "Show tickets without a signal"
  expect on_pair(tab, dalias_card, ".who b") == ["Dalia", "Hana"]
  tab.click("Hana is in")
  expect on_pair(tab, dalias_card, ".who b") == ["Dalia"]
  click_through(tab, "Confirm pairs/Copy for chat")
  expect tab.is_visible("The pairs are copied.")

  click_through(tab, "Board/Send {card} to Review")
  team = tab.texts(css("dialog .choices label"))
  expect team.filter(name => tab.is_checked(name)) == ["Bruno", "Chen", "Emeka", "Hana"]
  tab.click("Send to Review")
  expect tab.has_text(css(".ticket", showing: card), "Amara reviews")

  click_through(tab, "Knowledge/Without Chen")
  expect tab.texts(css(".notice"))
    == ["Timetables would be left unfamiliar. Bruno is closest to knowing it."]
}
